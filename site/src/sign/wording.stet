// What the sign says.
import ../cafe/familiar
import ../cafe/history { History }
import ../cafe/life { Life }
import ../cafe/menu
import ../cafe/pair { TwoLives }
import ../cafe/telling
import ../cafe/together { own_mornings }

pub data Wording { headline: Text = "", ribbon: Text = "", footnote: Text = "" }

pub const everyday = Wording {
  headline: "The Usual",
  ribbon: "for thirty years",
  footnote: "Eight stools · one cook · est. 1997",
}

// Their usual as it stood on the morning of this breakfast.
pub fn advertising(cafe: History, life: Life, id: Size) -> Wording {
  chapter = life.chapters[life.chapter_at(id)]
  kept = if chapter.is_collected { "" } else { "Kept warm for " }
  Wording {
    headline: "{cafe.counter_names[life.customer]}'s usual",
    ribbon: menu.describe(chapter.order).replace(" and ", " & "),
    footnote: "{kept}{telling.count(chapter.mornings)} · {telling.years(cafe.ledger, chapter.mornings)}",
  }
}

pub fn pairing(cafe: History, lives: TwoLives) -> Wording {
  mornings = own_mornings(lives.meetings)
  (one, other) = (lives.first.customer, lives.second.customer)
  (first, second) = familiar.told_apart(
    (cafe.names[one], cafe.names[other]),
    (cafe.counter_names[one], cafe.counter_names[other]),
  )

  Wording {
    headline: "{first} & {second}",
    ribbon: telling.together(lives.meetings),
    footnote: if mornings.is_empty() { "" } else { telling.years(cafe.ledger, mornings) },
  }
}

pub fn waiting(count: Size) -> Wording {
  Wording {
    headline: "Kept warm",
    ribbon: "in case they come",
    footnote: "{count.with_commas()} orders that nobody collected",
  }
}

pub fn Wording.aloud(self) -> Text {
  if @footnote.is_empty() {
    "{@headline}: {@ribbon}."
  } else {
    "{@headline}: {@ribbon}. {@footnote}."
  }
}

// As `progress` goes from 0 to 1, each line that differs is wiped off and written anew.
pub data Relettering { before: Wording, after: Wording, progress: F64 }

// A line that was still being written isn't shown in full just to be wiped off.
pub fn Relettering.toward(self, next: Wording) -> Relettering {
  before = Wording {
    headline: @left_to_wipe(@after.headline, next.headline),
    ribbon: @left_to_wipe(@after.ribbon, next.ribbon),
    footnote: @left_to_wipe(@after.footnote, next.footnote),
  }

  Relettering { before, after: next, progress: 0.0 }
}

fn Relettering.left_to_wipe(self, line: Str, next: Str) -> Text {
  if @progress < 1.0 and line != next { "" } else { line }
}
