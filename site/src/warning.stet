// The notice about saving.
import ./saved
import ./shared_harvest

// What to tell the player, if the browser refused the latest save of any of these. The best score
// is only named by itself, since it's otherwise part of the harvest that couldn't be saved.
pub live words = words_for([
  ("stars", saved.is_record_unsaved),
  ("harvest", shared_harvest.is_unsaved),
  ("best score", saved.is_best_unsaved and not shared_harvest.is_unsaved),
  ("sound setting", saved.is_sound_unsaved),
])

fn words_for(saves: [(Str, Bool)]) -> Text? {
  var names: List<Text> = saves.filter(save => save.1).map(save => "{save.0}")
  last = try names.pop()
  listed = if names.is_empty() { last } else { "{names.join(", ")} and {last}" }
  "Your {listed} couldn’t be saved."
}
