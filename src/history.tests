// Draws a song's history, and compares its chart with a model that knows nothing of revisions or
// numberings. In the model, each bar has an id that it keeps wherever it moves, and a mark counts
// just while its bar has the music that the player tried.
import server/scenarios
import ../share/bars { Bars, between, cover }
import ../share/parts { Part }
import ./handovers { by_brute_force, describe }
import ./main { play }
import ./marking
import ./marks { Opinion }
import ./rehearsal { Rehearsal, rehearse, seat }

const bar_count = 4

type EarlyBar = Int where 1 <= it <= bar_count

// `music` has the numbers of the handovers that had changed this bar of the part.
data Trial { opinion: Opinion, note: Text, music: List<Int> }

// A handover that has been passed on.
data Passed { number: Int, giver: Part, receiver: Part, ids: List<Int> }

// A section's name, and its first bar's id.
type Start = (Text, Int)

// `sections` is none once they've been edited.
data Cut { first: Int, ids: List<Int>, sections: List<Start>? }

// `ids` has the song's bars in order, and then more hidden ones than a test can reach. `trials` has
// each part's bars by id, and `earlier` what its Undo goes back to.
data Model {
  length: Int = bar_count,
  ids: List<Int> = List.filled_by(200, i => i),
  next_id: Int = 200,
  trials: List<Map<Int, Trial>> = List.filled(4, Map()),
  earlier: List<Map<Int, Trial>?> = List.filled(4, none),
  standing: List<Passed> = [],
  passed_count: Int = 0,
  sections: List<Start> = [],
  latest_cut: Cut? = none,
}

fn Model.ids_of(self, range: Bars) -> List<Int> { @ids[range.first - 1..range.last] }

fn Model.number_of(self, id: Int) -> Int { (@ids.find(id) else panic("it has been cut")) + 1 }

fn Model.music(self, part: Part, id: Int) -> List<Int> {
  @standing
    .filter(it => it.ids.has(id) and (it.giver == part or it.receiver == part))
    .map(it => it.number)
}

// Each bar's letter and note.
fn Model.looks(self, part: Part) -> List<(Text, Text)> {
  @ids[..@length].map(id => {
    trial = @trials[Int(part)].get(id) else return (Text("."), Text(""))
    if trial.music != @music(part, id) { return (Text("t"), Text("")) }
    (Text(trial.opinion.name[..1]), copy trial.note)
  })
}

// What's in "Passed on".
fn Model.listed(self) -> List<Passed> { @standing.filter(it => it.ids.any(id => @ids.has(id))) }

fn Model.mark(edit self, song: Rehearsal, part: Part, range: Bars, opinion: Opinion?, note: Str) {
  song.mark(part, range.first, range.last, opinion, note)
  @earlier[Int(part)] = some(@trials[Int(part)])
  for id in @ids_of(range) {
    match opinion {
      some(it) => @trials[Int(part)][id] = Trial { opinion: it, note, music: @music(part, id) }
      none => _ = @trials[Int(part)].swap_remove(id)
    }
  }
}

// `choice` picks where the repeat begins, which may be one bar too late.
fn Model.copy_marks(edit self, song: Rehearsal, part: Part, range: Bars, choice: Int) {
  to = 1 + choice % (@length - range.count() + 2)
  before = copy @trials[Int(part)]
  var copies = List<(Int, Trial)>()
  for i, id in @ids_of(range) {
    trial = before.get(id) else continue
    if trial.music == @music(part, id) { copies.push((@ids[to - 1 + i], trial)) }
  }

  call = song.copying(part, range.first, range.last, to)
  if to == range.first or to + range.count() - 1 > @length or copies.is_empty() {
    expect song.player(part).send(call) fails e and e.kind is :invalid
    return
  }

  song.player(part).send(call)
  @earlier[Int(part)] = some(before)
  for (id, trial) in copies {
    @trials[Int(part)][id] = Trial { ..trial, music: @music(part, id) }
  }
}

fn Model.undo(edit self, song: Rehearsal, part: Part) {
  @trials[Int(part)] = @earlier[Int(part)].take() else return
  song.undo(part)
}

fn Model.pass_on(edit self, song: Rehearsal, choice: Int) {
  suggested = song.report().handovers
  if suggested.is_empty() { return }
  chosen = suggested[choice % suggested.size]
  (giver, receiver) = (chosen.giver, chosen.receiver)
  song.ann.send(song.passing(giver, receiver, chosen.bars.first, chosen.bars.last))
  @passed_count += 1
  passed = Passed { number: @passed_count, giver, receiver, ids: @ids_of(chosen.bars) }
  @standing.insert(0, passed)  // "Passed on" has the newest first.
}

fn Model.take_back(edit self, song: Rehearsal, choice: Int) {
  listed = @listed()
  if listed.is_empty() { return }
  place = choice % listed.size
  song.ann.send(song.taking_back(song.report().rewrites[place].rewrite.revision))
  @standing.retain(it => it.number != listed[place].number)
}

fn Model.resize(edit self, song: Rehearsal, length: Int) {
  song.resize_song(length)
  if length != @length { (@length, @latest_cut) = (length, none) }
}

fn Model.set_sections(edit self, song: Rehearsal, starts: [(Str, Int)]) {
  _ = song.ann.send(song.setting_sections(starts))
  sections: List<Start> = starts.map(((name, first)) => (Text(name), @ids[first - 1]))
  if sections != @sections and edit @latest_cut is some(cut) { cut.sections = none }
  @sections = sections
}

fn Model.put_in(edit self, first: Int, ids: [Int]) {
  for i, id in ids { @ids.insert(first - 1 + i, id) }
  (@length, @latest_cut) = (@length + ids.size, none)
}

fn Model.insert(edit self, song: Rehearsal, count: Int, before: Int) {
  song.ann.send(song.inserting(count, before))
  ids = List.filled_by(count, i => @next_id + i)
  @next_id += count
  @put_in(before, ids)
}

fn Model.cut(edit self, song: Rehearsal, range: Bars) {
  if range.count() == @length { return }
  song.ann.send(song.cutting(range.first, range.last))
  gone = @ids_of(range)
  var kept = List<Start>()
  for i, start in @sections {
    (name, id) = start
    end = min(@sections.get(i + 1).map(next => @number_of(next.1) - 1) else @length, @length)
    own_ids = if @number_of(id) > @length { [id] } else { @ids_of(between(@number_of(id), end)) }
    if own_ids.first_where(it => not gone.has(it)) is some(first) { kept.push((name, first)) }
  }

  @latest_cut = Cut { first: range.first, ids: gone, sections: @sections }
  @sections = kept
  @ids.retain(id => not gone.has(id))
  @length -= gone.size
}

fn Model.restore(edit self, song: Rehearsal) {
  cut = @latest_cut.take() else return
  song.ann.send(song.restoring())
  @put_in(cut.first, cut.ids)
  if cut.sections is some(sections) { @sections = sections }
}

fn Model.compare(self, song: Rehearsal) {
  lines = Part.all.map(part => @looks(part).map(it => copy it.0).join(""))
  expect Part.all.map(part => song.letters(part)) == lines
  report = song.report()
  expect report.handovers.map(describe) == by_brute_force(lines.map(line => line[..]))
  for strip in report.strips {
    expect strip.stretches.flat_map(it => List.filled(it.bars.count(), copy it.note))
      == @looks(strip.part).map(it => copy it.1)
  }

  for part in Part.all {
    expect song.player(part).send(Server.marking.can_undo(song.quartet_id, song.song_id))
      == (@earlier[Int(part)] is not none)
  }

  expect report.rewrites.size == @listed().size
  for i, passed in @listed() {
    ranges = report.rewrites[i].rewrite.ranges
    for place, id in @ids { expect cover(ranges, place + 1) == passed.ids.has(id) }
    for j in 1..ranges.size { expect ranges[j - 1].last + 1 < ranges[j].first }
  }

  expect song.section_starts() == @sections.map(((name, id)) => "{name}{@number_of(id)}").join(" ")
  expect report.open_cut == @latest_cut.map(it => between(it.first, it.first + it.ids.size - 1))
}

type Event =
  | pass_on
  | copy_marks
  | undo
  | take_back
  | take_back_while_away
  | take_back_while_shorter

// A player marks some bars, and then the event may happen. `choice` picks its handover or repeat.
data Turn { part: Part, ends: (EarlyBar, EarlyBar), opinion: Opinion, event: Event?, choice: u8 }

test "a mark counts just while its bar has the music that the player tried" (turns: [Turn; 8])
    with scenarios {
  set_time_limit(120s)
  play(() => {
    canon = rehearse(bar_count)
    Rehearsal { ann, quartet_id, .. } = canon
    var model = Model {}
    for part in Part.all {
      opinion: Opinion = if Int(part) < 2 { :awkward } else { :idle }
      model.mark(canon, part, between(1 + Int(part) % 2, 3 + Int(part) % 2), opinion, "")
    }

    for _ in 0..2 { model.pass_on(canon, 0) }
    for i, turn in turns {
      Turn { part, ends, opinion, event, choice } = turn
      model.mark(canon, part, between(ends.0, ends.1), opinion, "Note {i}")
      match event {
        some(:pass_on) => model.pass_on(canon, choice)
        some(:copy_marks) => for anyone in Part.all {
          model.copy_marks(canon, anyone, between(ends.0, ends.1), choice)
        }
        some(:undo) => for anyone in Part.all { model.undo(canon, anyone) }
        some(:take_back) => model.take_back(canon, choice)
        some(:take_back_while_away) => {
          ann.send(canon.removing(part))
          model.take_back(canon, choice)
          seat(ann, quartet_id, part, canon.player(part))
        }
        some(:take_back_while_shorter) => {
          canon.resize_song(1)
          model.take_back(canon, choice)
          canon.resize_song(bar_count)
        }
        none => {}
      }

      model.compare(canon)
    }
  })
}

// With four bars and no notes, many of these change nothing.
type Change = mark(Opinion?) | copy_marks(choice: u8) | undo

test "Undo takes back just the latest mark or copy, whether or not that changed anything" (
  changes: [(Change, EarlyBar, EarlyBar); 12],
) with scenarios {
  play(() => {
    canon = rehearse(bar_count)
    var model = Model {}
    for (change, one_end, other_end) in changes {
      range = between(one_end, other_end)
      match change {
        :mark(opinion) => model.mark(canon, :viola, range, opinion, "")
        :copy_marks(choice) => model.copy_marks(canon, :viola, range, choice)
        :undo => model.undo(canon, :viola)
      }

      model.compare(canon)
    }
  })
}

type Step =
  | mark
  | copy_marks
  | undo
  | pass_on
  | take_back
  | insert
  | cut
  | restore
  | resize
  | sections

// The ends wrap round to fit the song.
data Move { step: Step, part: Part, ends: (u8, u8), opinion: Opinion, choice: u8 }

// With `restores_often`, there's an open cut at most of the moves.
test "everything follows its music" (moves: [Move; 16], restores_often: Bool) with scenarios {
  set_time_limit(120s)
  play(() => {
    var canon = rehearse(8), model = Model { length: 8 }
    model.set_sections(canon, [("A", 2), ("B", 4), ("C", 7)])
    for part in Part.all {
      opinion: Opinion = if Int(part) < 2 { :awkward } else { :idle }
      model.mark(canon, part, between(1 + Int(part), 5 + Int(part)), opinion, "")
    }

    model.pass_on(canon, 0)
    for i, move in moves {
      Move { part, ends, opinion, choice, .. } = move
      range = between(1 + Int(ends.0) % model.length, 1 + Int(ends.1) % model.length)
      step: Step = match i % 4 {
        0 if restores_often => :cut
        3 if restores_often => :restore
        else => move.step
      }

      match step {
        :mark => model.mark(canon, part, range, opinion, "Note {i}")
        :copy_marks => model.copy_marks(canon, part, range, choice)
        :undo => model.undo(canon, part)
        :pass_on => model.pass_on(canon, choice)
        :take_back => model.take_back(canon, choice)
        :insert => model.insert(canon, 1 + Int(choice) % 3, 1 + Int(ends.0) % (model.length + 1))
        :cut => model.cut(canon, range)
        :restore => model.restore(canon)
        :resize => model.resize(canon, 1 + Int(choice) % 12)
        :sections => {
          starts: List<(Str, Int)> = [("A", range.first), ("D", range.last)]
          model.set_sections(canon, starts[..min(range.count(), 2)])
        }
      }

      canon.numbering = canon.report().numbering
      model.compare(canon)
    }

    // This brings out what's been hidden.
    model.resize(canon, model.length + 8)
    model.compare(canon)
    for part in Part.all { model.undo(canon, part) }
    model.compare(canon)
  })
}
