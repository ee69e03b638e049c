// Returns the text with brackets around each quotation.
fn bracketed(text: Str) -> Text {
  var out = "", at: Size = 0
  while at < text.size {
    if quotation_at(text, at) is some(quotation) {
      out.add("[{text[at..quotation.end]}{if quotation.is_closed { "]" } else { "" }}")
      at = quotation.end
    } else {
      out.push_char(chars.after(text, at))
      at = past_char(text, at)
    }
  }

  out
}

fn check(expected: Str) {
  expect bracketed(expected.replace("[", "").replace("]", "")) == expected
}

test "each kind of quotation mark makes a quotation" {
  check(`She said ["I sent it,"] and [“it's lost”] and [«non»] and [„nein“] too.`)
  check(`She said ['I didn't'] and [‘he won’t’] too.`)
  check("It says:\n[> She is late.]\nShe isn't > 65.")
}

test "a quotation inside another doesn't end it" {
  check(`["He said "she lied" to her"] she says`)
  check(`[“He said “she lied” to her”] she says`)
  check(`[“He said “$5 is hers” to her”] she says`)
  check(`["He said 'she lied' to her"] she says`)
}

test "apostrophes and inches aren't quotations" {
  check(`The kids' school, in the '90s, had a 30" door 'til now.`)
  check(`['The kids' school was callin' her'] she says`)
  check(`["The 30" door is hers"] she says`)
  check(`["Call 311"] she says, ["now"]`)
  check(`['Yes'] she says, ['now']`)
}

test "a quotation may run over paragraphs" {
  check("[\"She left.\n\n\"She came back.\"] She")
  check("['She said 'no' to him.\n\n'She came back.'] She says ['so']")
  check("[“She left.\n\nShe came back.”] She")
}

test "a quotation that isn't closed runs to the end" {
  check("She said [\"he left.\n\nHe did.")
  check("She said ['he said 'no' to her.\n\nHe did.")
}

test "a single mark opens a quotation after any punctuation, unless it's an apostrophe" {
  check(`She said,['she is late'] and wrote *['so is he']* and _['hers']_/['his'].`)
  check(`Jo Fox Jr.'s form, the (late) clerk)'s and ["Al"]'s are here, as are the Foxes Jr.' too.`)
}

test "single angled marks make a quotation, and so do those that point the other way" {
  check(`She said [‹she is late›] and [»she is late«] and [‚she is late‘] too.`)
  check(`[»He said ›she lied‹ to her«] she says, at Home » Forms › Rent.`)
}

test "a quoted line is found after a carriage return too" {
  check("It says:\r\n[> She is late.\r]\nShe isn't.")
}

test "a quotation inside another may follow a colon, a comma, a dash or a mark" {
  check(`["He said,"she lied" to her"] she says, ["No,"] she adds`)
  check(`["He said:"she lied" to her"] she says`)
  check(`[“He said—“she lied”—to her”] she says`)
  check(`["He said '"she lied" is hers' to her"] she says`)
  check(`["It says:"] she says, ["and—"] she stops`)
}

test "a single quotation goes on to a closing mark that nothing else opened" {
  check(`['He said 'no' and 'yes' to her'] she says`)
  check(`['He said 'the kids' school' to her'] she says`)
  check(`['Mr. Ruiz' dog bit her'] she says`)
  check(`['THE KIDS' SCHOOL CALLED HER'] she says`)
  check(`['The 6' fence is hers'] she says`)
  check(`['I moved in '26'] she says, ['so get 'em'] and ['rock 'n' roll'] too`)
}

test "a single quotation doesn't go on to an apostrophe, or into the next paragraph" {
  check(`['No'] she says to the kids' teacher and Mr. Ruiz' son, by the 6' fence`)
  check("['No'] she says\n\nHe said so'")
}

test "a quotation inside another may come first, or follow any punctuation" {
  check(`[""She lied" is what he told her"] she says`)
  check(`[““She lied” is what he told her”] she says`)
  check(`["He put *"she lied"* in her file"] she says`)
  check(`["He said..."she lied" to her"] she says`)
  check(`["He said:"$5 is hers" to me"] she says`)
}

test "a double mark with no word after it closes a quotation, even after punctuation" {
  check(`[""] is what she wrote, then ["Why?"], ["No."]—she says—and ["(no)"]'s twin`)
}

test "only white space may come before the > of a quoted line" {
  check(" \t[> She is late.]\n  [>> So is he.]\n  She is > 65.\n- > She")
}
