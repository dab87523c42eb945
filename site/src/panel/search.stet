import widgets/combobox
import ../cafe/finding
import ../world

type Line = customer(Size) | more(Size)

// `detail` is what a suggestion says after the name.
pub view Search(
  label: Str,
  hint: Str,
  no_match: Str,
  leaving_out: Size? = none,
  on.pick: Size,
  detail: view(Size),
) {
  var query = ""
  live wanted = @query.words().list().join(" ")
  live found = finding.find(world.cafe.names, world.standings, @wanted, leaving_out)
  live ending: List<Line> = if @found.more > 0 { [:more(@found.more)] } else { [] }

  <combobox.Combobox
    aria-label={label}
    placeholder={hint}
    mode={:auto_highlight}
    no_options={no_match}
    text={@query}
    options={@found.offered.map(who => Line.customer(who)) + @ending}
    disabled={@ending}
    on.input={@query = value}
    on.pick={if value is :customer(who) { on.pick(who) }}
  >
    view row(line) {
      match line {
        :customer(who) => { "{world.name_of(who)} " <small>detail(who)</small> }
        :more(count) => "{count.with_commas()} more. Type more of the name."
      }
    }
  </combobox.Combobox>
}
