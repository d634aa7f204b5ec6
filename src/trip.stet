// What the dispatcher asks for.
import ./minutes { Length }
import ./rules { Activity }

pub type Task =
  | spend(Activity, Length)  // If the activity is driving, this is a leg.

pub data Step { task: Task, label: Text = "" }
