// Two lives on one scale of thirty years, with their mornings together in between.
import ../cafe/calendar { day_count }
import ../cafe/life { Life }
import ../cafe/pair { Side, TwoLives }
import ../cafe/telling
import ../cafe/timeline { Span, band_of, spells }
import ../cafe/together { own_mornings }
import ../world
import ./name { Name }
import ./shades { for_style, shade }
import ./tray { Tray }

// A chapter has room for a picture of its order if it has this many days for each item.
const days_an_item = 450

fn percent(days: Int) -> F64 { 100.0 * F64(days) / F64(day_count) }

pub view Chart(lives: TwoLives) {
  live shared = spells(world.cafe.ledger, own_mornings(lives.meetings))

  <figure
    class="chart"
    role="img"
    aria-label="A chart of the thirty years. {aloud(lives.first)} {aloud(lives.second)}"
  >
    <p><Name customer={lives.first.customer} side={:first}/></p>
    <div class="bands">
      <LifeBand story={lives.first} side={:first}/>
      <div class="shared">
        for spell in @shared key spell.from { <Mark span={spell} class="spell"/> }
      </div>
      <LifeBand story={lives.second} side={:second}/>
    </div>
    <div class="years">
      for year in 2000..=calendar.last_year by 5 {
        <span style.left="{percent(calendar.on("{year}-01-01"))}%">{year}</span>
      }
    </div>
    <p>
      <Name customer={lives.second.customer} side={:second}/>
      <small class="key"><i class="spell"></i>"together" <i class="away"></i>"away"</small>
    </p>
  </figure>
}

fn aloud(story: Life) -> Text {
  "{world.name_of(story.customer)}: {telling.dates(world.cafe.ledger, story.mornings)}."
}

view LifeBand(story: Life, side: Side) {
  live band = band_of(world.cafe.ledger, story)

  // A line crosses the other's band wherever they came or went.
  live stays = [@band.chapters[0].from, @band.chapters[@band.chapters.size - 1].until]
  live comings_and_goings = @stays + @band.absences.flat_map(it => [it.from, it.until])

  <div class="band">
    for span in @band.absences key span.from { <Mark span={span} class="away"/> }
    for at, span in @band.chapters key at {
      chapter = story.chapters[at]
      order = telling.order_and_fate(chapter.order, chapter.is_collected)
      <span
        class="chapter"
        title="{order} · {telling.dates(world.cafe.ledger, chapter.mornings)}"
        style.left="{percent(span.from)}%"
        style.width="{percent(span.until - span.from)}%"
        style.background-color="{for_style(shade(story, chapter, side))}"
      >
        if span.until - span.from >= days_an_item * chapter.order.size {
          <Tray order={chapter.order}/>
        }
      </span>
    }
    for at, day in @comings_and_goings key at {
      if 30 < day < day_count - 30 { <span class="guide" style.left="{percent(day)}%"></span> }
    }
  </div>
}

view Mark(span: Span, ...i) {
  <i style.left="{percent(span.from)}%" style.width="{percent(span.until - span.from)}%" ...></i>
}
