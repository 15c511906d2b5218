// What the crews did, for the running log.
import ./site { SpoutId }

pub shared port Journal = Notebook { note, take_entries }

pub data Entry { spout: SpoutId, text: Text }

pub type Notebook { entries: List<Entry> = [] }

pub fn Notebook.new() -> Notebook { Notebook {} }

fn Notebook.note(edit self, spout: SpoutId, text: Str) { @entries.push(Entry { spout, text }) }

// Returns the entries since the last call. They're sorted, to hide the order that the tasks ran in.
fn Notebook.take_entries(edit self) -> List<Entry> {
  replace(edit @entries, []).sorted_by(entry => Int(entry.spout))
}
