// The conversation: takes each line that the child types, and returns the lines to print. What a
// line means is in reply.stet, and the wording of the answers is in patter.stet.
import random { Rng }
import ./layout { paragraph }
import ./memory { Memory }
import ./night { Night, Outcome }
import ./objection { Objection }
import ./patter { Droop }
import ./reply { understand }
import ./story/plot { Ending, Plot }
import ./whisper { Whisper }
import ./words { Workday }

fn aside(text: Str) -> Text { paragraph("    ", "({text})") }

pub type Bedroom {
  before: Memory,
  night: Night,
  shows_hints: Bool,
  deepest_droop: Droop = :upright,
  corrections: Size = 0,
  has_quit: Bool = false,
}

pub fn Bedroom.new(take before: Memory, take rng: Rng) -> Bedroom {
  // Tonight starts from the version that Dad remembers.
  claim identical(result.night.agreed, old before.agreed)
  claim result.night.at == 0 and not result.night.has_kept_a_slip and not result.is_over()
  claim result.night.furthest == 0 and not result.night.has_gone_back

  // Earlier nights' whispers are still waiting, and don't count towards tonight's three.
  claim result.night.whispers == old before.whispers and result.night.whispered_tonight == 0
  claim result.night.heeds_whispers()

  // His workdays come in turn.
  claim Int(result.night.today) == old before.nights % 4

  today = Workday.all[before.nights % Workday.all.size]
  night = Night(before.agreed, today, rng, before.whispers)
  Bedroom { shows_hints: before.endings.is_empty(), before, night }
}

pub fn Bedroom.is_over(self) -> Bool { @has_quit or @night.outcome is not none }

// What Dad would remember tomorrow if tonight stopped here.
pub fn Bedroom.memory(self) -> Memory {
  claim identical(result.agreed, @night.agreed)
  claim result.nights == @before.nights + 1
  claim result.whispers == @night.whispers

  // No ending is forgotten, and tonight's only counts if he got to it.
  claim every ending: Ending {
    result.endings.has(ending)
      == (@before.endings.has(ending)
        or (@night.outcome is some(:stayed | :left) and ending == Plot(@night.agreed).ending()))
  }

  var endings = @before.endings
  if @night.outcome is some(:stayed | :left) { endings.add(Plot(@night.agreed).ending()) }
  Memory { nights: @before.nights + 1, agreed: @night.agreed, endings, whispers: @night.whispers }
}

pub fn Bedroom.opening(self) -> Text {
  claim result.ends_with(@reading())

  var text = patter.welcome(@before.nights) + "\n"
  text += paragraph("", patter.arrival(@night.today))
  text += paragraph("", patter.recollection(@night.agreed))
  text + "\n" + @first_reading()
}

pub fn Bedroom.respond(edit self, typed: Str) -> Text {
  require not @is_over()

  // Nothing that's typed changes the story, unless it lets a slip pass.
  claim if understand(typed) is :listen and old @night.slip is some(slip) {
    identical(@night.agreed, (old @night.agreed).after(slip.change))
  } else {
    identical(@night.agreed, old @night.agreed)
  }

  // Letting a line pass moves Dad on by just one, unless it was the last.
  claim if understand(typed) is :listen {
    @night.at == old @night.at + 1
      or (@night.at == old @night.at and @night.outcome is some(:stayed | :left))
  }

  // "again" never keeps a slip, takes one back or brings a new one, and Dad forgets no whisper.
  claim if understand(typed) is :again {
    identical(@night.agreed, old @night.agreed)
      and @night.slip == old @night.slip
      and @night.whispers == old @night.whispers
      and @night.whispered_tonight == old @night.whispered_tonight
  }

  // On the first line, or while a slip is waiting, it only has him repeat the line. Otherwise he
  // goes back one, and reads it as agreed unless he dozes off.
  claim if understand(typed) is :again {
    if old @night.at == 0 or old @night.slip is not none {
      identical(self, old self) and result == @reading()
    } else {
      @night.is_sent_back_from(old @night)
        and (@is_over() or result.ends_with(@dad(@night.agreed_line())))
    }
  }

  // Dad never slips on a line that he has already read tonight.
  claim if understand(typed) is :listen and @night.at <= old @night.furthest { @night.slip is none }

  // Only letting a slip pass counts as keeping one, and only an "again" that moves him counts as
  // sending him back. Without either, he never dozes off.
  claim @night.has_kept_a_slip
    == (old @night.has_kept_a_slip
      or (understand(typed) is :listen and old @night.slip is not none))
  claim @night.has_gone_back
    == (old @night.has_gone_back or (understand(typed) is :again and @night.at < old @night.at))
  claim @night.has_kept_a_slip or @night.has_gone_back or @night.outcome != :dozed_off

  // The farewell goes by whether a slip was let pass tonight.
  claim every patter.farewell(_, has_kept) returned _ { has_kept == @night.has_kept_a_slip }

  // A correction is judged against the agreed version. If it's right, Dad drops the slip, wakes a
  // little, and reads the agreed line. If it isn't, nothing changes.
  claim if understand(typed) is :object {
    was = old @night
    if Objection(typed).judge(was.agreed, was.slip?.change, was.agreed_line()) is :right {
      @night.is_put_right_from(was) and result.ends_with(@dad(was.agreed_line())) and not @is_over()
    } else {
      identical(self, old self)
    }
  }

  // A whisper leaves the story, the line that she has just heard and Dad's sleepiness alone.
  claim if understand(typed) is :whisper(_) {
    @night.differs_only_in_whispers_from(old @night) and not @is_over()
  }

  // A whisper that's accepted joins those that are waiting, and any other changes nothing.
  claim if understand(typed) is :whisper(whispered) {
    was = old @night
    if whispered is :asks_for(change) and was.would_accept(change) {
      @night.whispers == was.whispers_with(change)
    } else {
      identical(@night, was)
    }
  }

  // When a line passes, Dad forgets no whisper but the one that was kept.
  claim if understand(typed) is :listen { @night.whispers == (old @night).other_whispers() }

  // Dad makes a whispered slip at his first chance, which is on a line that's new tonight.
  claim if understand(typed) is :listen and not @is_over() and @night.at > old @night.furthest {
    @night.heeds_whispers()
  }

  // No other request keeps a slip, takes one back or makes Dad sleepier.
  claim if understand(typed) is not :listen | :again | :object | :whisper(_) {
    identical(@night, old @night)
  }

  // Dad reads the next line out with its slip, so she hears whatever she may go on to keep.
  claim if understand(typed) is :listen and not @is_over() { result.ends_with(@reading()) }

  claim if understand(typed) is :think { result == aside("It goes: {@night.agreed_line()}") }
  claim if understand(typed) is :book { result.starts_with(layout.book) }
  claim if understand(typed) is :ours { result.starts_with(layout.whole_story(@night.agreed)) }

  match understand(typed) {
    :listen => @listen()
    :again => if @night.go_back() { @come_to_line() } else { @reading() }
    :object => @object(Objection(typed))
    :whisper(whispered) => aside(@whisper(whispered))
    :think => aside(patter.thought(@night.agreed_line()))
    :hints => {
      @shows_hints = not @shows_hints
      aside(patter.hints_switched(@shows_hints)) + @reading()
    }
    :ours => layout.whole_story(@night.agreed) + "\n" + @reading()
    :book => layout.book + "\n" + @reading()
    :help => patter.help + "\n" + @reading()
    :quit => @quit()
  }
}

pub fn Bedroom.quit(edit self) -> Text {
  // A slip that's still waiting isn't kept.
  claim @is_over() and identical(@night, old @night)

  @has_quit = true
  paragraph("", patter.tiptoeing_out) + patter.what_changed(@before.agreed, @night.agreed)
}

fn Bedroom.dad(self, text: Str) -> Text {
  paragraph("Dad {patter.meter(@night.sleepiness)}  ", text)
}

fn Bedroom.reading(self) -> Text {
  claim result.starts_with(@dad(@night.spoken_line()))

  line = @dad(@night.spoken_line())
  if @shows_hints and @night.slip is some(slip) {
    return line + aside(patter.hint(slip.change, @night.agreed))
  }

  line
}

// Without the aside, it would look as if he had forgotten what was agreed.
fn Bedroom.first_reading(self) -> Text {
  if @night.slip?.cause != :page { return @reading() }
  aside(patter.straying_eye) + @reading()
}

fn Bedroom.listen(edit self) -> Text {
  @night.let_pass()

  // There's nothing to wait for after "The end."
  if @night.outcome is none and @night.slip is none and @night.lines_left() == 0 {
    @night.let_pass()
  }

  @come_to_line()
}

// What the child sees and hears once Dad has gone on or back.
fn Bedroom.come_to_line(edit self) -> Text {
  claim if not @is_over() { result.ends_with(@reading()) }

  if @night.outcome is some(outcome) {
    last_words = if outcome is :dozed_off { @dad(patter.last_mumble) } else { @reading() }
    return last_words + @closing(outcome)
  }

  var text = ""
  droop = patter.droop(@night.sleepiness)
  if droop.from > @deepest_droop.from {
    @deepest_droop = droop
    text += aside(droop.warning(@night.lines_left()))
  }

  text + @first_reading()
}

fn Bedroom.object(edit self, objection: Objection) -> Text {
  made = @night.slip
  verdict = @night.correct(objection)
  answer = @dad(patter.answer(verdict, made, @night.agreed, @corrections))
  if verdict is :right {
    @corrections += 1
    return answer + @reading()
  }

  if patter.advice(verdict) is some(advice) { answer + aside(advice) } else { answer }
}

fn Bedroom.whisper(edit self, whispered: Whisper) -> Text {
  match whispered {
    :nothing => patter.in_his_ear(@night.whispers)
    :unclear => patter.whisper_not_caught
    :asks_for(change) => {
      verdict = @night.whisper(change)
      may_wait = verdict is :accepted and not @night.is_still_to_come(change)
      patter.whisper_answer(verdict, change, may_wait)
    }
  }
}

fn Bedroom.closing(self, outcome: Outcome) -> Text {
  var text = "\n" + paragraph("", patter.farewell(outcome, @night.has_kept_a_slip))
  text += patter.what_changed(@before.agreed, @night.agreed)
  if outcome is :dozed_off { return text }

  text + patter.endings_so_far(Plot(@night.agreed).ending(), @memory().endings, @before.nights)
}
