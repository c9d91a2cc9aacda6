// The builds from before REMEDY lines saved no remedies. Their cases count as having had the first
// remedies, which are those of the first catalog that a later build starts on. That start saves
// them before anything else, so they count even if it's cut short.
part of state

// Returns once they're on disk, and saves nothing if the store has some already.
pub fn save_first_remedies(remedies: Map<Text, Text>) {
  claim State.add_case never called and State.replace_case never called
  claim State.set_digest never called

  database.change(rules.no_caller(), (state, _) => state.keep_first_remedies(remedies))
}

fn State.keep_first_remedies(edit self, remedies: Map<Text, Text>) {
  claim @digest() == old @digest() and identical(@cases, old @cases)

  if @first_remedies.size() > 0 { return }
  for recall, remedy in remedies { @first_remedies.put(recall, remedy) }
}

pub fn State.saved_first_remedies(self) -> Map<Text, Text> {
  Map.of_pairs(@first_remedies.all().to_list())
}
