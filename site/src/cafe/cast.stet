// The regulars whose lives were written by hand. The page never tells these stories, and only shows
// the orders.
import ./calendar { Day, Weekday, at, on }
import ./habits { Customer }
import ./menu { Order }

const every_day: List<Weekday> = Weekday.all.map(day => day)
const weekdays: List<Weekday> = [:monday, :tuesday, :wednesday, :thursday, :friday]

pub const size: Size = regulars().size

pub fn regulars() -> List<Customer> {
  [
    marta(), albert(), ruth(), walter(), ewan(), iris(), dennis(), noor(),
    tomas(), pia(), edith(), col(), samuel(), gull(),
  ]
}

fn each_year(first: Day, order: Order) -> Map<Day, Order> {
  Map.of(calendar.anniversaries(first), day => (day, order))
}

// She marries the man on the next stool, nurses him, and still keeps their anniversary.
fn marta() -> Customer {
  Customer {
    name: "Marta Quill",
    seat: :seven,
    minute: at(8, 10),
    order: [:coffee],
    turns: [
      (on("1997-01-01"), :comes([:saturday])),
      (on("2002-06-08"), :orders([:coffee, :coffee])),
      (on("2006-09-16"), :orders([:coffee, :coffee, :small_pancake])),
      (on("2011-04-02"), :orders([:coffee, :coffee, :pancake])),
      (on("2019-09-07"), :orders([:coffee, :coffee])),
      (on("2022-03-05"), :orders([:coffee, :porridge])),
      (on("2022-03-05"), :moves_to(:hatch)),
      (on("2022-10-23"), :leaves),
      (on("2023-02-18"), :comes([:saturday])),
      (on("2023-02-18"), :orders([:coffee])),
      (on("2023-02-18"), :moves_to(:seven)),
    ],
    occasions: each_year(on("2023-06-08"), [:coffee, :coffee]),
  }
}

// His own trail ends in the week that Marta's second coffee begins.
fn tomas() -> Customer {
  Customer {
    name: "Tomas Reyes",
    seat: :eight,
    minute: at(8, 10),
    order: [:coffee],
    turns: [
      (on("1998-10-06"), :comes([:tuesday])),
      (on("2001-03-10"), :comes([:saturday])),
      (on("2002-06-02"), :leaves),
    ],
  }
}

// Their daughter comes home, and takes her father's old stool.
fn pia() -> Customer {
  Customer {
    name: "Pia Reyes-Quill",
    seat: :eight,
    minute: at(8, 10),
    order: [:coffee, :small_pancake],
    turns: [(on("2025-07-05"), :comes([:saturday]))],
  }
}

// Once he's widowed, he comes every day for the company.
fn albert() -> Customer {
  Customer {
    name: "Albert Finch",
    seat: :six,
    minute: at(7, 30),
    order: [:tea, :tea, :toast],
    turns: [
      (on("1997-01-01"), :comes([:sunday])),
      (on("2012-05-14"), :leaves),
      (on("2012-08-06"), :comes(every_day)),
      (on("2012-08-06"), :orders([:tea, :toast])),
      (on("2014-02-03"), :is_missed),
      (on("2014-02-17"), :orders([:toast])),
      (on("2014-04-07"), :leaves),
    ],
  }
}

// It takes her eighteen years to get from one end of the counter to Edith, at the other.
fn ruth() -> Customer {
  Customer {
    name: "Ruth Abara",
    seat: :eight,
    minute: at(9, 0),
    order: [:tea],
    turns: [
      (on("1997-04-04"), :comes([:friday])),
      (on("2000-01-07"), :moves_to(:seven)),
      (on("2003-05-02"), :moves_to(:six)),
      (on("2006-02-17"), :moves_to(:five)),
      (on("2009-01-02"), :moves_to(:four)),
      (on("2012-06-01"), :moves_to(:three)),
      (on("2015-03-06"), :moves_to(:two)),
      (on("2017-02-17"), :orders([:tea, :tea, :bun])),
    ],
  }
}

fn edith() -> Customer {
  Customer {
    name: "Edith Marsh",
    seat: :one,
    minute: at(9, 0),
    order: [:tea, :bun],
    turns: [(on("1997-01-01"), :comes([:friday])), (on("2017-02-11"), :leaves)],
  }
}

// He said that he'd never have another dog.
fn walter() -> Customer {
  Customer {
    name: "Walter Pym",
    seat: :one,
    minute: at(8, 30),
    order: [:tea, :sausage],
    turns: [
      (on("1998-03-04"), :comes([:wednesday])),
      (on("2010-11-17"), :orders([:tea])),
      (on("2015-04-15"), :orders([:tea, :small_sausage])),
      (on("2016-06-01"), :orders([:tea, :sausage])),
      (on("2022-08-03"), :orders([:tea, :sausage, :small_sausage])),
      (on("2023-09-06"), :orders([:tea, :sausage, :sausage])),
    ],
  }
}

// The brothers' boat is lost in a gale. Ewan is found, stays ashore, and takes up Col's order.
fn ewan() -> Customer {
  Customer {
    name: "Ewan Maddern",
    seat: :hatch,
    minute: at(5, 40),
    order: [:tea, :kipper],
    turns: [
      (on("2003-04-07"), :comes(weekdays)),
      (on("2009-11-16"), :is_missed),
      (on("2009-12-07"), :leaves),
      (on("2010-05-03"), :comes([:monday])),
      (on("2010-05-03"), :moves_to(:three)),
      (on("2010-05-03"), :orders([:tea])),
      (on("2013-11-18"), :orders([:cocoa, :toast])),
    ],
  }
}

fn col() -> Customer {
  Customer {
    name: "Col Maddern",
    seat: :hatch,
    minute: at(5, 40),
    order: [:cocoa, :toast],
    turns: [
      (on("2006-07-03"), :comes(weekdays)),
      (on("2009-11-16"), :is_missed),
      (on("2010-01-25"), :leaves),
    ],
  }
}

// Hers is the toast that turned out to be worth making.
fn iris() -> Customer {
  Customer {
    name: "Iris Penhale",
    seat: :eight,
    minute: at(7, 50),
    order: [:coffee, :toast],
    turns: [
      (on("2004-09-07"), :comes([:tuesday])),
      (on("2017-06-05"), :comes([:tuesday, :thursday, :saturday])),
      (on("2018-10-02"), :is_missed),
      (on("2018-11-27"), :comes([:tuesday])),
      (on("2018-11-27"), :orders([:porridge])),
      (on("2019-05-07"), :orders([:coffee, :toast])),
    ],
    occasions: each_year(on("2019-11-27"), [:coffee, :birthday_bun]),
  }
}

// He does as his doctor says, for a while.
fn dennis() -> Customer {
  Customer {
    name: "Dennis Bulmer",
    seat: :two,
    minute: at(7, 0),
    order: [:tea, :fry_up],
    turns: [
      (on("1997-01-01"), :comes([:thursday])),
      (on("2004-01-08"), :orders([:tea, :fry_up, :toast])),
      (on("2008-03-06"), :is_missed),
      (on("2008-04-10"), :comes([:thursday])),
      (on("2008-04-10"), :orders([:grapefruit])),
      (on("2016-10-06"), :orders([:grapefruit, :bacon_roll])),
    ],
    occasions: each_year(on("2008-08-19"), [:tea, :fry_up]),
  }
}

// She grows up, sits her exams, goes away to train, and comes back with a child of her own.
fn noor() -> Customer {
  Customer {
    name: "Noor Haddad",
    seat: :four,
    minute: at(7, 45),
    order: [:cocoa, :bun],
    turns: [
      (on("1997-09-09"), :comes([:tuesday])),
      (on("2004-09-07"), :orders([:coffee])),
      (on("2007-03-05"), :comes(weekdays)),
      (on("2007-03-05"), :orders([:coffee, :coffee, :coffee])),
      (on("2007-06-23"), :leaves),
      (on("2016-08-02"), :comes([:tuesday])),
      (on("2016-08-02"), :orders([:coffee])),
      (on("2021-09-07"), :orders([:coffee, :cocoa, :bun])),
    ],
  }
}

// They came on their honeymoon, and he has been back on the same day every year.
fn samuel() -> Customer {
  var occasions = each_year(on("1997-08-12"), [:tea, :tea, :kipper, :kipper])
  for day in calendar.anniversaries(on("2021-08-12")) { occasions[day] = [:tea, :tea, :kipper] }
  Customer {
    name: "Samuel Okafor",
    seat: :five,
    minute: at(9, 30),
    order: [:tea],
    turns: [],
    occasions,
  }
}

// It may not have been the same gull throughout.
fn gull() -> Customer {
  Customer {
    name: "The Gull",
    seat: :hatch,
    minute: at(8, 45),
    order: [:crust],
    turns: [
      (on("1999-05-02"), :comes([:sunday])),
      (on("2007-04-01"), :orders([:crust, :crust])),
      (on("2014-06-01"), :orders([:crust, :crust, :crust, :crust])),
      (on("2021-01-03"), :orders([:kipper])),
    ],
  }
}
