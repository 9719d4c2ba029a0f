// The dialogs in which the arranger inserts or cuts bars, and the list that tells the players.
import calls
import widgets/dialog
import ../../share/bars { Bar, Bars, renumbered_message }
import ../../src/numbering { BarChange }
import ../../src/renumbering
import ../../src/songs { Report }
import ./form_dialog { FormDialog }
import ./layout { Field }
import ./old_numbers { OldNumbersAlert, dialog_numbering }
import ./strip_chart { spans_of }

pub view InsertDialog(quartet_id: Text, report: Report, on.close) {
  live numbers = dialog_numbering(report.numbering)
  var is_at_end = false

  action save(count: Bar, before_bar: Bar?) {
    skip if running

    place = if @is_at_end { none } else { before_bar }
    await Server.renumbering.insert(
      quartet_id, report.listing.id, place, count, @numbers.at_opening,
    )
    await on.close()
  }

  <FormDialog label="Insert bars" accept="Insert" on.submit={save(form)} on.close={on.close()}>
    <hgroup>
      <h2>"Insert bars"</h2>
      <p>"The new bars are unmarked, and everyone's marks move along with their music."</p>
    </hgroup>
    <OldNumbersAlert numbers={@numbers}/>
    <div class="columns" style.--column-width="7rem">
      <Field label="How many bars" name="count" inputmode="numeric" required autofocus/>
      <Field
        label="Before bar"
        name="before_bar"
        inputmode="numeric"
        required
        disabled={@is_at_end}
      />
    </div>
    <label>
      <input type="checkbox" checked={edit @is_at_end}/>
      "At the end, after bar {report.listing.details.bar_count}"
    </label>
  </FormDialog>
}

pub view CutDialog(quartet_id: Text, report: Report, on.close) {
  live numbers = dialog_numbering(report.numbering)

  // The server checks these too, but a cut that can't be made shouldn't be asked about.
  action save(first: Bar, last: Bar) {
    skip if running

    length = report.listing.details.bar_count
    if @numbers.is_old { fail calls.invalid(renumbered_message) }
    if not (first <= last <= length) {
      fail calls.invalid("Choose a range from bar 1 to bar {length}.")
    }

    range = bars.between(first, last)
    if range.count() == length { fail calls.invalid("A cut has to leave at least one bar.") }
    question = "Cut {range.label().lower_ascii()}?"
    if await dialog.confirm(
      question,
      effects_of(range, report),
      accept: "Cut",
      is_destructive: true,
    ) {
      await Server.renumbering.cut(quartet_id, report.listing.id, range, @numbers.at_opening)
      await on.close()
    }
  }

  <FormDialog label="Cut bars" accept="Cut…" on.submit={save(form)} on.close={on.close()}>
    <hgroup>
      <h2>"Cut bars"</h2>
      <p>
        "The other bars keep their marks. You can restore the cut until the song's length next changes."
      </p>
    </hgroup>
    <OldNumbersAlert numbers={@numbers}/>
    <div class="columns" style.--column-width="7rem">
      <Field label="From bar" name="first" inputmode="numeric" required autofocus/>
      <Field label="To bar" name="last" inputmode="numeric" required/>
    </div>
  </FormDialog>
}

// What the arranger is told before they confirm a cut.
fn effects_of(cut: Bars, report: Report) -> Text {
  length = report.listing.details.bar_count
  parts = report.strips
    .filter(strip => {
      strip.stretches.any(it => it.shade is not :unmarked and it.bars.overlap(cut) is not none)
    })
    .map(strip => Text(strip.part.title))
  sections = spans_of(report.sections, length)
    .filter(((_, span)) => span.overlap(cut) == span)
    .map(((name, _)) => copy name)

  marks = match parts.size {
    0 => Text("Nobody has marks there.")
    1 => "{parts[0]} has marks there."
    else => "{in_a_list(parts)} have marks there."
  }

  losses = match sections.size {
    0 => Text("No section will go.")
    1 => "Section {sections[0]} will go."
    else => "Sections {in_a_list(sections)} will go."
  }

  "The song will have {(length - cut.count()).with_noun("bar", "bars")}. {marks} {losses}"
}

// As in "A, B and C". There have to be at least two names.
fn in_a_list(names: [Text]) -> Text {
  "{names[..names.size - 1].join(", ")} and {names[names.size - 1]}"
}

pub view BarChangeList(quartet_id: Text, report: Report, may_restore: Bool) {
  if not report.changes.is_empty() {
    <section aria-label="Changes to the bars">
      <hgroup>
        <h2>"Changes to the bars"</h2>
        <p>"Newest first, in the numbers of their time."</p>
      </hgroup>
      <ul class="list changes" tabindex="-1">
        for i, change in reverse report.changes key i {
          is_latest = i == report.changes.size - 1
          <li>
            <div>{describe(change)}</div>
            if may_restore and is_latest and report.open_cut is some(cut) {
              <button
                class="small"
                aria-label="Restore {cut.label().lower_ascii()}"
                on.click={
                  await Server.renumbering.restore(quartet_id, report.listing.id, report.numbering)
                }
              >
                "Restore"
              </button>
            }
          </li>
        }
      </ul>
    </section>
  }
}

fn describe(change: BarChange) -> Text {
  BarChange { kind, bars } = change
  count = bars.count().with_noun("bar", "bars")
  match kind {
    :inserted => "{count} inserted before bar {bars.first}"
    :inserted_at_end => "{count} inserted at the end, after bar {bars.first - 1}"
    :cut => "{bars.label()} cut"
    :restored => "{bars.label()} restored"
  }
}
