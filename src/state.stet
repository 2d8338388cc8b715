// The stored data, and the rules that every change to it has to follow.
import server/saved_state { Tx }
import server/store
import ./declaration { Declaration }

pub data Upload { file: Declaration }

pub type State {
  pub uploads: store.Table<Text, Upload> = store.Table(),  // by name
}

pub State is store.Tables

pub const database = saved_state.Database<State>.new()

pub State is saved_state.Stored {
  fn rules(before: State, after: State, edit tx: Tx) {
    State { uploads } = after

    same_file = uploads.all_changes(before.uploads, (_, old_upload, new_upload) => {
      was = old_upload else return true
      now = new_upload else return true
      now.file == was.file
    })

    tx.guard_rule("a declaration never changes", same_file)
  }
}
