import widgets/combobox
import ../cafe/finding
import ../world

// `detail` is what a suggestion says after the name.
pub view Search(
  label: Str,
  hint: Str,
  no_match: Str,
  leaving_out: Size? = none,
  on.pick: Size,
  detail: view(Size),
) {
  var query = ""
  live wanted = @query.words().list().join(" ")
  live found = finding.find(world.cafe.names, world.standings, @wanted, leaving_out)

  <combobox.Combobox
    aria-label={label}
    placeholder={hint}
    mode={:auto_highlight}
    no_options={no_match}
    text={@query}
    options={@found.offered}
    on.input={@query = value}
    on.pick={on.pick(value)}
  >
    view row(customer) {
      "{world.name_of(customer)} " <small>detail(customer)</small>
    }
  </combobox.Combobox>
}
