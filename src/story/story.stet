// Tells the story, as it goes in any version.
import /src/version { Version }
import ./journey
import ./plot { Plot }

pub fn capitalized(word: Str) -> Text { word[..1].upper_ascii() + word[1..] }

pub fn title(version: Version) -> Text { "Mabel and the {capitalized(version.word(:beast))}" }

pub fn tell(version: Version) -> List<Text> {
  plot = Plot(version)
  var lines = List<Text>()
  journey.setting_out(plot, edit lines)
  journey.through_the_wilds(plot, edit lines)
  journey.across_the_river(plot, edit lines)
  journey.up_the_peak(plot, edit lines)
  lines.push("The end.")
  lines
}
