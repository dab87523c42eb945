// What the sign says.

pub data Wording { headline: Text = "", ribbon: Text = "", footnote: Text = "" }

pub const everyday = Wording {
  headline: "The Usual",
  ribbon: "for thirty years",
  footnote: "Eight stools · one cook · est. 1997",
}
