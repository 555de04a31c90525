// Tells the story, as it goes in any version.
import /src/version { Version }
import /src/words { capitalized }
import ./cave
import ./journey
import ./plot { Plot }

pub fn title(version: Version) -> Text { "Mabel and the {capitalized(version.word(:beast))}" }

pub fn tell(version: Version) -> List<Text> {
  plot = Plot(version)
  var lines = List<Text>()
  journey.setting_out(plot, edit lines)
  journey.through_the_wilds(plot, edit lines)
  journey.across_the_river(plot, edit lines)
  journey.up_the_peak(plot, edit lines)
  cave.at_the_door(plot, edit lines)
  cave.facing_the_beast(plot, edit lines)
  cave.cheering_him_up(plot, edit lines)
  cave.curing_his_fear(plot, edit lines)
  cave.settling_him_down(plot, edit lines)
  cave.putting_things_back(plot, edit lines)
  cave.going_to_bed(plot, edit lines)
  lines
}
