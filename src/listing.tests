import ./compiler
import ./sql/parser

fn listing_of(source: Str) -> Text {
  defined = parser.parse(source)
  text_of(defined, compiler.compile(defined))
}

test "a join is listed with its helpers, and a table that no report reads has nothing to do" {
  source = """
    create table sales (id int, depot text, n int);
    create table depots (depot text, zone text);
    create table vans (plate text);
    create view zones as select zone, sum(2 * n) as sold
    from sales s join depots d on s.depot = d.depot where n > 0 group by zone
    """

  expect listing_of(source) == """
    report totals:
      zones.#rows[zone] = count
        over sales(_, depot, n), depots(depot, zone)
        where n > 0
      zones.sold[zone] = sum(2 * n)
        over sales(_, depot, n), depots(depot, zone)
        where n > 0

    helper totals:
      depots_1[depot, zone] = count
        over depots(depot, zone)
      sales_2[depot] = count
        over sales(_, depot, n)
        where n > 0
      n_3[depot] = sum(n)
        over sales(_, depot, n)
        where n > 0

    on add sales(id, depot, n):
      if n > 0:
        for zone in depots_1[depot, zone]:
          zones.#rows[zone] += depots_1[depot, zone]
      if n > 0:
        for zone in depots_1[depot, zone]:
          zones.sold[zone] += 2 * n * depots_1[depot, zone]
      if n > 0:
        sales_2[depot] += 1
      if n > 0:
        n_3[depot] += n

    on remove sales(id, depot, n):
      if n > 0:
        for zone in depots_1[depot, zone]:
          zones.#rows[zone] -= depots_1[depot, zone]
      if n > 0:
        for zone in depots_1[depot, zone]:
          zones.sold[zone] -= 2 * n * depots_1[depot, zone]
      if n > 0:
        sales_2[depot] -= 1
      if n > 0:
        n_3[depot] -= n

    on add depots(depot, zone):
      zones.#rows[zone] += sales_2[depot]
      zones.sold[zone] += 2 * n_3[depot]
      depots_1[depot, zone] += 1

    on remove depots(depot, zone):
      zones.#rows[zone] -= sales_2[depot]
      zones.sold[zone] -= 2 * n_3[depot]
      depots_1[depot, zone] -= 1

    on add vans(plate):
      nothing

    on remove vans(plate):
      nothing

    """
}

test "a loop variable never takes the name of one of the row's columns" {
  listing = listing_of(
    "create table t (n int); create view r as select count(*) from t a, t b where a.n < b.n"
  )
  expect listing.contains("  for n2 in t_1[n2]:\n    if n < n2:\n      r.count[] += t_1[n2]\n")
}

test "a column called _ isn't mistaken for one that doesn't matter" {
  listing = listing_of("create table t (_ int, n int); create view r as select sum(_) from t")
  expect listing.contains("  r.sum[] = sum(_2)\n    over t(_2, _)\n")
}

test "a new price looks for its product's deliveries, and not for all of its state's customers" {
  tables = each("deliveries d, customers c, prices p", "prices p, customers c, deliveries d")
  source = """
    create table deliveries (waybill int, customer int, sku int);
    create table customers (customer int, state int);
    create table prices (state int, sku int);
    create view r as select count(*) from {tables}
    where c.customer = d.customer and p.state = c.state and p.sku = d.sku
    """

  expect listing_of(source).contains("on add prices(state, sku):\n  for customer in deliveries_")
}

test "a total has one name however many parts feed it, and a row view has no routines" {
  source = """
    create table sales (depot text, n int);
    create view moves as select depot, 'sale' as kind, n from sales
    union all select 'HQ', 'fee', -2 * n from sales where n > 9;
    create view net as select count(*), sum(n) from moves group by depot;
    create view gifts as select count(*) from moves where kind = 'gift' group by depot
    """

  expect listing_of(source) == """
    report totals:
      net.count[depot] = count
        over sales(depot, _)
      net.count['HQ'] += count
        over sales(_, n)
        where n > 9
      net.sum[depot] = sum(n)
        over sales(depot, n)
      net.sum['HQ'] += sum(-2 * n)
        over sales(_, n)
        where n > 9
      gifts.count[_] = 0

    on add sales(depot, n):
      net.count[depot] += 1
      if n > 9:
        net.count['HQ'] += 1
      net.sum[depot] += n
      if n > 9:
        net.sum['HQ'] -= 2 * n

    on remove sales(depot, n):
      net.count[depot] -= 1
      if n > 9:
        net.count['HQ'] -= 1
      net.sum[depot] -= n
      if n > 9:
        net.sum['HQ'] += 2 * n

    """
}

test "a join on a worked-out column and the depot doesn't pair up all of a depot's rows" {
  listing = listing_of("""
    create table credits (depot int, naira int);
    create table deliveries (depot int, sku int, cartons int);
    create table products (sku int, price int);
    create view sales as
    select depot, cartons * price as naira from deliveries d join products p on p.sku = d.sku;
    create view r as select count(*) from {each("credits c, sales s", "sales s, credits c")}
    where c.depot = s.depot and c.naira = s.naira
    """)

  expect not listing.contains("credits_deliveries")
  expect listing.contains("on add deliveries(depot, sku, cartons):\n  for price in products_")
}

// Each is what comes before, between and after the values of a list that X is compared with.
const ways_to_list: List<(Text, Text, Text)> = [
  ("X in (", ", ", ")"),
  ("X not in (", ", ", ")"),
  ("not X in (", ", ", ")"),
  ("X not in (", ") and X not in (", ")"),
  ("X <> ", " and X <> ", ""),
  ("X = ", " and X = ", ""),
  ("not (X = ", " or X = ", ")"),
]

test "twice as long a list never gives more than twice the text, wherever it's tested" {
  (before, between, after) = each(ways_to_list)
  (select, compared) = each(
    ("select sum(n) from t where LIST", "id"),
    ("select sum(a.n) from t a join t b on b.id = a.n where LIST", "b.n"),
    ("select count(*) from t a join t b on b.id = a.n and LIST", "a.id + b.n"),
    ("select id, n from t where LIST; create view s as select sum(n) from r", "id"),
    ("select 2 * n as m from t; create view s as select sum(m) from r where LIST", "m"),
  )

  sizes = [40, 80].map(count => {
    list = before + List.filled_by(count, at => "{100 + at}").join(between) + after
    view = select.replace("LIST", list.replace("X", compared))
    listing_of("create table t (id int, n int); create view r as {view}").size
  })

  expect sizes[1] <= 2 * sizes[0]
}
