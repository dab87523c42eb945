import test_tabs
import ./helpers {
  bare_board, click_at, color_at, dab_of, forehead, from_afar, is_dim, is_octopus, open_cafe,
  sign_says,
}

with test_tabs

test "picking a dab dims all but that customer's mornings, and reletters the sign" {
  set_time_limit(120s)
  tab = open_cafe()
  expect sign_says(tab) == "The Usual: for thirty years. Eight stools · one cook · est. 1997."

  click_at(tab, from_afar(dab_of("Marta Quill", "2008-05-10").center))
  expect sign_says(tab)
    == "Marta's usual: two coffees & a very small pancake. 237 mornings · 2006–2011."
  expect is_dim(color_at(tab, forehead))
  expect not is_dim(color_at(tab, from_afar(dab_of("Marta Quill", "2015-05-09").center)))

  click_at(tab, bare_board)
  expect sign_says(tab).starts_with("The Usual") and is_octopus(color_at(tab, forehead))
}
