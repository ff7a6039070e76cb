// A single's choice of a friend to act as their matchmaker.
import server/store

pub type ChoiceKey = (Text, Text)  // the single, and then the matchmaker

pub data Choice { made_at: Moment }

pub data ChoiceIndexes { matchmaker: store.Index<Text> }

pub ChoiceIndexes is store.Indexes<ChoiceKey, Choice> {
  fn add_keys(edit self, key: ChoiceKey, _choice: Choice) { @matchmaker.add(key.1) }
}
