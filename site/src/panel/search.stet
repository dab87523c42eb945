import text_search
import widgets/combobox
import ../world

const most_suggestions = 8

// `detail` is what a suggestion says after the name.
pub view Search(
  label: Str,
  hint: Str,
  no_match: Str,
  leaving_out: Size? = none,
  on.pick: Size,
  detail: view(Size),
) {
  var query = ""
  live matches = customers_named(@query, leaving_out)

  <combobox.Combobox
    aria-label={label}
    placeholder={hint}
    mode={:auto_highlight}
    no_options={no_match}
    text={@query}
    options={@matches}
    on.input={@query = value}
    on.pick={on.pick(value)}
  >
    view row(customer) {
      "{world.name_of(customer)} " <small>detail(customer)</small>
    }
  </combobox.Combobox>
}

fn customers_named(query: Str, leaving_out: Size?) -> List<Size> {
  wanted = query.words().list().join(" ")
  var found = List<Size>()
  for customer, name in world.cafe.names {
    if customer != leaving_out and text_search.contains(name, wanted) { found.push(customer) }
    if found.size == most_suggestions { break }
  }

  found
}
