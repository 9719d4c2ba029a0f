// The strip chart. Like a score, it has a line for each part, and wraps to fit the page.
import ../../share/bars { Bars }
import ../../share/parts { Part }
import ../../share/shades { Shade }
import ../../src/chart { Stretch }
import ../../src/handovers { Handover }
import ../../src/section { Section }
import ../../src/songs { Report, Strip }
import ./selecting { bar_selection }

var window_width = Window.size().0

task follow_window {
  loop {
    await Window.wait_for(["resize"])
    @window_width = Window.size().0
  }
}

// Phrases tend to come in eights, so lines do too.
table bars_that_fit(width: Int) -> Int {
  ..560  => 8
  ..1200 => 16
  else   => 32
}

// `picked` is the handover to outline. Bars can only be selected in the strip of `own_part`.
pub view StripChart(report: Report, picked: Handover?, own_part: Part?, selection: bar_selection) {
  live bar_count = report.listing.details.bar_count
  live sections = spans_of(report.sections, @bar_count)
  live per_line = min(bars_that_fit(@window_width), max(16, @bar_count))

  <figure class="chart" aria-label="Strip chart" tabindex="-1" style.--per-line={@per_line}>
    <figcaption><Legend/></figcaption>
    for first in 1..=@bar_count by @per_line {
      line = bars.between(first, min(first + @per_line - 1, @bar_count))
      <div class="system">
        <SectionNames
          sections={@sections}
          line={line}
          may_select={own_part is not none}
          on.select={selection.select(value)}
        />
        <Ruler line={line}/>
        for strip in report.strips {
          <Lane strip={strip} line={line} picked={picked} is_own={strip.part == own_part}>
            if strip.part == own_part { <Cells line={line} selection={selection}/> }
          </Lane>
        }
        <HandoverLane handovers={report.handovers} line={line}/>
      </div>
    }
  </figure>
}

// Each section's name and bars. One that begins after the song's end is left out.
pub fn spans_of(sections: [Section], bar_count: Int) -> List<(Text, Bars)> {
  shown = sections.filter(section => section.first_bar <= bar_count)
  List.filled_by(shown.size, i => {
    next_start = shown.get(i + 1)?.first_bar else bar_count + 1
    (copy shown[i].name, bars.between(shown[i].first_bar, next_start - 1))
  })
}

// A player can press a name to select its whole section.
view SectionNames(sections: List<(Text, Bars)>, line: Bars, may_select: Bool, on.select: Bars) {
  <div class="sections">
    for section in sections key section.1.first {
      (name, range) = section
      if not line.has(range.first) { continue }
      <Span bars={bars.between(range.first, min(range.last, line.last))} line={line}>
        if may_select {
          <button
            class="section plain"
            aria-label="Select {name}, {range.label().lower_ascii()}"
            data-tip="Select {name}"
            on.click={on.select(range)}
          >
            {name}
          </button>
        } else {
          <span class="section" data-tip="{name}, {range.label().lower_ascii()}">{name}</span>
        }
      </Span>
    }
  </div>
}

view Ruler(line: Bars) {
  <div class="ruler" aria-hidden="true">
    for bar in line.first..=line.last {
      <span id="bar-{bar}">
        if bar % 4 == 1 or bar == line.last { "{bar}" }
      </span>
    }
  </div>
}

view Lane(strip: Strip, line: Bars, picked: Handover?, is_own: Bool, children: view()) {
  <span class="part" class.own={is_own} aria-hidden="true">{strip.part.short_title}</span>
  <div class="lane" class.own={is_own} data-part={strip.part.name}>
    for stretch in strip.stretches key stretch.bars.first {
      shown = stretch.bars.overlap(line) else continue
      <Span
        class="stretch shade-{stretch.shade.name}"
        bars={shown}
        line={line}
        role="img"
        aria-label={describe(strip.part, stretch)}
        data-tip={describe(strip.part, stretch)}
      >
        if stretch.shade is not :unmarked and shown.count() >= 3 {
          <span>
            if stretch.note.is_empty() { "{stretch.shade.title}" } else { "“{stretch.note}”" }
          </span>
        }
      </Span>
    }
    <Span class="barlines" bars={line} line={line}/>
    if picked is some(handover)
        and (strip.part == handover.giver or strip.part == handover.receiver) {
      if handover.bars.overlap(line) is some(shown) {
        <Span class="picked" bars={shown} line={line}/>
      }
    }
    children()
  </div>
}

// A target over each of the line's bars. The keyboard has the marking bar's fields instead.
view Cells(line: Bars, selection: bar_selection) {
  if selection.range?.overlap(line) is some(shown) {
    <Span class="selected" bars={shown} line={line}/>
  }
  for bar in line.first..=line.last {
    <Span
      class="cell"
      role="presentation"
      bars={bars.between(bar, bar)}
      line={line}
      data-bar={bar}
      on.click={selection.press(bar)}
      on.pointerdown={if event.button == 0 and not event.touch { selection.begin_drag(bar) }}
      on.pointerenter={selection.drag_to(bar)}
    />
  }
}

// Underlines the bars that are in any handover.
view HandoverLane(handovers: List<Handover>, line: Bars) {
  <div class="handover-lane" aria-hidden="true">
    for i, handover in handovers key i {
      shown = handover.bars.overlap(line) else continue
      <Span class="chance" bars={shown} line={line}/>
    }
  </div>
}

// A box over some of a line's bars.
view Span(bars: Bars, line: Bars, children: view(), ...div) {
  <div style.--column={bars.first - line.first + 1} style.--span={bars.count()} ...>children()</div>
}

fn describe(part: Part, stretch: Stretch) -> Text {
  summary =
    "{part.title}, {stretch.bars.label().lower_ascii()}: {stretch.shade.title.lower_ascii()}"
  if stretch.note.is_empty() { summary } else { "{summary}. “{stretch.note}”" }
}

view Legend() {
  <ul class="legend" aria-label="Key">
    for shade in Shade.all {
      <li><span class="swatch shade-{shade.name}"></span>{shade.title}</li>
    }
    <li><span class="swatch chance"></span>"Could be handed over"</li>
  </ul>
}
