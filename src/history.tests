// Draws a song's history, and compares its chart with a model that knows nothing of revisions. In
// the model, a mark counts just while its bar has the music that the player tried.
import server/scenarios
import ../share/bars { Bars, between }
import ../share/parts { Part }
import ./handovers { Handover, by_brute_force, describe }
import ./main { play }
import ./marking { Rehearsal, rehearse }
import ./marks { Opinion }
import ./players { chair, seat }
import ./rewrites { passing, taking_back }

const bar_count = 4

type EarlyBar = Int where 1 <= it <= bar_count

// `music` has the numbers of the handovers that had changed this bar of the part.
data Trial { opinion: Opinion, music: List<Int> }

// `trials` has each part's bars, and `earlier` what its Undo goes back to.
data Model {
  trials: List<List<Trial?>> = List.filled(4, List.filled(bar_count, none)),
  earlier: List<List<Trial?>?> = List.filled(4, none),
  standing: List<(Int, Handover)> = [],
  passed_count: Int = 0,
}

fn Model.music(self, part: Part, bar: Int) -> List<Int> {
  @standing
    .filter(((_, it)) => it.bars.has(bar) and (it.giver == part or it.receiver == part))
    .map(((number, _)) => number)
}

fn Model.letters(self, part: Part) -> Text {
  List
    .filled_by(bar_count, i => {
      trial = @trials[Int(part)][i] else return Text(".")
      Text(if trial.music == @music(part, i + 1) { trial.opinion.name[..1] } else { "t" })
    })
    .join("")
}

// A new note makes it a change, whatever the bars had.
fn Model.mark(edit self, song: Rehearsal, part: Part, range: Bars, opinion: Opinion, note: Str) {
  song.mark(part, range.first, range.last, opinion, note)
  @earlier[Int(part)] = some(@trials[Int(part)])
  for bar in range.first..=range.last {
    @trials[Int(part)][bar - 1] = Trial { opinion, music: @music(part, bar) }
  }
}

fn Model.undo(edit self, song: Rehearsal, part: Part) {
  @trials[Int(part)] = @earlier[Int(part)].take() else return
  song.player(part).send(song.undoing(part))
}

fn Model.pass_on(edit self, song: Rehearsal, choice: Int) {
  suggested = song.report().handovers
  if suggested.is_empty() { return }
  chosen = suggested[choice % suggested.size]
  song.ann.send(passing(song, chosen.giver, chosen.receiver, chosen.bars.first, chosen.bars.last))
  @passed_count += 1
  @standing.insert(0, (@passed_count, chosen))  // "Passed on" has the newest first.
}

fn Model.take_back(edit self, song: Rehearsal, choice: Int) {
  if @standing.is_empty() { return }
  place = choice % @standing.size
  song.ann.send(taking_back(song, song.report().rewrites[place].rewrite.revision))
  _ = @standing.remove(place)
}

fn Model.compare(self, song: Rehearsal) {
  lines = Part.all.map(part => @letters(part))
  expect Part.all.map(part => song.letters(part)) == lines
  report = song.report()
  expect report.handovers.map(describe) == by_brute_force(lines.map(line => line[..]))
  expect report.rewrites.map(it => it.rewrite.ranges)
    == @standing.map(it => List.filled(1, it.1.bars))
}

type Event = pass_on | undo | take_back | take_back_while_away | take_back_while_shorter

// A player marks some bars, and then the event may happen. `choice` picks its handover.
data Turn { part: Part, ends: (EarlyBar, EarlyBar), opinion: Opinion, event: Event?, choice: u8 }

test "a mark counts just while its bar has the music that the player tried" (turns: [Turn; 8])
    with scenarios {
  set_time_limit(120s)
  play(() => {
    canon = rehearse(bar_count)
    Rehearsal { ann, quartet_id, .. } = canon
    var model = Model {}
    for part in Part.all {
      opinion: Opinion = if Int(part) < 2 { :awkward } else { :idle }
      model.mark(canon, part, between(1 + Int(part) % 2, 3 + Int(part) % 2), opinion, "")
    }

    for _ in 0..2 { model.pass_on(canon, 0) }
    for i, turn in turns {
      Turn { part, ends, opinion, event, choice } = turn
      model.mark(canon, part, between(ends.0, ends.1), opinion, "Note {i}")
      match event {
        some(:pass_on) => model.pass_on(canon, choice)
        some(:undo) => for anyone in Part.all { model.undo(canon, anyone) }
        some(:take_back) => model.take_back(canon, choice)
        some(:take_back_while_away) => {
          player_id = chair(ann, quartet_id, part).player?.id else ""
          ann.send(Server.players.remove(quartet_id, player_id))
          model.take_back(canon, choice)
          seat(ann, quartet_id, part, canon.player(part))
        }
        some(:take_back_while_shorter) => {
          canon.resize_song(1)
          model.take_back(canon, choice)
          canon.resize_song(bar_count)
        }
        none => {}
      }

      model.compare(canon)
    }
  })
}
