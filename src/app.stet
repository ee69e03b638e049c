// The state of the interface.
import ./case { Case }
import ./editor { Editor }

pub data App { editor: Editor }

pub fn App.new(take case: Case) -> App { App { editor: Editor.new(case) } }
