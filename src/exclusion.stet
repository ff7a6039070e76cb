// An entry in a member's private list of the people whom they've ruled out.
import server/store

pub type ExclusionKey = (Text, Text)  // the list's owner, and then whom they've ruled out

pub data Exclusion { made_at: Moment }

pub type Exclusions = store.Table<ExclusionKey, Exclusion, store.InMemory, ExclusionIndexes>

pub data ExclusionIndexes { other: store.Index<Text> }

pub ExclusionIndexes is store.Indexes<ExclusionKey, Exclusion> {
  fn add_keys(edit self, key: ExclusionKey, _entry: Exclusion) { @other.add(key.1) }
}
