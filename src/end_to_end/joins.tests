// Joins, through the whole command. The scripts in test/ run the slow kinds on long days.
import server/scenarios { CommandResult }
import ../main { expect_compile, expect_replay }

test "returns are valued by the price list of each customer's state" with scenarios {
  reports = """
    CREATE TABLE customers (customer TEXT, state TEXT);
    CREATE TABLE products (sku TEXT, category TEXT);
    CREATE TABLE prices (state TEXT, sku TEXT, kobo INTEGER);
    CREATE TABLE deliveries (waybill INTEGER, depot TEXT, customer TEXT, sku TEXT);
    CREATE TABLE returns (id INTEGER, waybill INTEGER, customer TEXT, cartons INTEGER);
    CREATE VIEW refunds AS SELECT category, SUM(cartons * kobo) AS kobo FROM customers c
    JOIN returns r ON r.customer = c.customer JOIN deliveries d ON d.waybill = r.waybill
    JOIN products q ON q.sku = d.sku JOIN prices p ON p.sku = d.sku AND p.state = c.state
    GROUP BY category;
    """

  changes = """
    add,returns,1,11,Titi,2
    add,customers,Titi,Lagos
    add,customers,Sani,Kano
    add,products,noodles,food
    add,products,malt,drink
    add,prices,Lagos,noodles,900
    add,prices,Kano,noodles,950
    add,prices,Lagos,malt,1100
    add,prices,Kano,malt,1200
    add,deliveries,11,Ikeja,Titi,noodles
    add,deliveries,12,Kano,Sani,noodles
    add,deliveries,13,Kano,Sani,malt
    add,deliveries,14,Ikeja,Titi,malt
    add,returns,2,12,Sani,3
    add,returns,3,13,Sani,4
    add,returns,4,14,Titi,5
    remove,prices,Lagos,noodles,900
    add,prices,Lagos,noodles,1000
    remove,prices,Lagos,malt,1100
    """

  stdout = """
    == refunds ==
    category   kobo
    drink     4,800
    food      4,850

    Replayed 19 changes. The reports matched a full recalculation after every change.

    """

  expect_replay(reports, changes, CommandResult { stdout })
}

test "swaps are counted within a territory, as a depot moves to another" with scenarios {
  reports = """
    CREATE TABLE depots (depot TEXT, territory TEXT);
    CREATE TABLE deliveries (waybill INTEGER, depot TEXT);
    CREATE TABLE swaps (returned INTEGER, replacement INTEGER);
    CREATE VIEW local AS SELECT COUNT(*) AS swaps FROM swaps
    JOIN deliveries a ON a.waybill = returned JOIN depots p ON p.depot = a.depot
    JOIN deliveries b ON b.waybill = replacement JOIN depots q ON q.depot = b.depot
    WHERE p.territory = q.territory;
    """

  changes = """
    add,depots,Ikeja,South
    add,depots,Ibadan,South
    add,depots,Kano,North
    add,swaps,4,4
    add,deliveries,1,Ikeja
    add,deliveries,2,Ibadan
    add,deliveries,3,Kano
    add,deliveries,4,Ikeja
    add,deliveries,4,Ikeja
    add,swaps,1,2
    add,swaps,2,3
    add,swaps,2,3
    add,swaps,1,3
    remove,depots,Ibadan,South
    add,depots,Ibadan,North
    """

  stdout = """
    == local ==
    swaps
        6

    Replayed 15 changes. The reports matched a full recalculation after every change.

    """

  expect_replay(reports, changes, CommandResult { stdout })
}

test "payments are matched to invoices by amount, in a report of six tables" with scenarios {
  reports = """
    CREATE TABLE depots (depot TEXT, territory TEXT);
    CREATE TABLE customers (customer TEXT, state TEXT);
    CREATE TABLE products (sku TEXT, kobo INTEGER);
    CREATE TABLE deliveries (waybill INTEGER, depot TEXT, customer TEXT, sku TEXT, cartons INTEGER);
    CREATE TABLE payments (id INTEGER, paid INTEGER);
    CREATE TABLE territories (territory TEXT, zone TEXT);
    CREATE VIEW invoices AS SELECT depot, customer, cartons * kobo AS due
    FROM deliveries d JOIN products p ON p.sku = d.sku;
    CREATE VIEW matched AS SELECT zone, SUM(paid) AS kobo FROM invoices i JOIN payments ON paid = due
    JOIN depots e ON e.depot = i.depot JOIN territories t ON t.territory = e.territory
    JOIN customers c ON c.customer = i.customer GROUP BY zone;
    """

  changes = """
    add,territories,SW,South
    add,territories,NW,North
    add,depots,Ikeja,SW
    add,depots,Kano,NW
    add,customers,Titi,Lagos
    add,customers,Sani,Kano
    add,customers,Bola,Oyo
    add,products,noodles,1000
    add,products,malt,1500
    add,payments,1,6000
    add,deliveries,1,Ikeja,Titi,noodles,6
    add,deliveries,2,Kano,Sani,malt,4
    add,deliveries,3,Kano,Sani,noodles,2
    add,deliveries,4,Ikeja,Bola,malt,2
    add,payments,2,2000
    add,payments,3,3000
    add,payments,4,777
    remove,customers,Bola,Oyo
    """

  stdout = """
    == matched ==
    zone    kobo
    North  8,000
    South  6,000

    Replayed 18 changes. The reports matched a full recalculation after every change.

    """

  expect_replay(reports, changes, CommandResult { stdout })
}

test "routines go round a circle of joins by its keys" with scenarios {
  reports = """
    CREATE TABLE customers (customer INTEGER, state INTEGER);
    CREATE TABLE prices (state INTEGER, sku INTEGER);
    CREATE TABLE deliveries (waybill INTEGER, customer INTEGER, sku INTEGER);
    CREATE VIEW priced AS SELECT COUNT(*) AS lines FROM prices p
    JOIN customers c ON c.state = p.state JOIN deliveries d ON d.customer = c.customer AND d.sku = p.sku
    WHERE waybill NOT IN (2, 7, 9);
    """

  stdout = """
    report totals:
      priced.lines[] = count
        over prices(state, sku), customers(customer, state), deliveries(waybill, customer, sku)
        where waybill <> 2 and waybill <> 7 and waybill <> 9

    helper totals:
      deliveries_1[customer, sku] = count
        over deliveries(waybill, customer, sku)
        where waybill <> 2 and waybill <> 7 and waybill <> 9
      prices_2[state, sku] = count
        over prices(state, sku)
      customers_3[customer, state] = count
        over customers(customer, state)

    on add customers(customer, state):
      for sku in deliveries_1[customer, sku]:
        priced.lines[] += deliveries_1[customer, sku] * prices_2[state, sku]
      customers_3[customer, state] += 1

    on remove customers(customer, state):
      for sku in deliveries_1[customer, sku]:
        priced.lines[] -= deliveries_1[customer, sku] * prices_2[state, sku]
      customers_3[customer, state] -= 1

    on add prices(state, sku):
      for customer in deliveries_1[customer, sku]:
        priced.lines[] += deliveries_1[customer, sku] * customers_3[customer, state]
      prices_2[state, sku] += 1

    on remove prices(state, sku):
      for customer in deliveries_1[customer, sku]:
        priced.lines[] -= deliveries_1[customer, sku] * customers_3[customer, state]
      prices_2[state, sku] -= 1

    on add deliveries(waybill, customer, sku):
      if waybill <> 2 and waybill <> 7 and waybill <> 9:
        for state in customers_3[customer, state]:
          priced.lines[] += customers_3[customer, state] * prices_2[state, sku]
      if waybill <> 2 and waybill <> 7 and waybill <> 9:
        deliveries_1[customer, sku] += 1

    on remove deliveries(waybill, customer, sku):
      if waybill <> 2 and waybill <> 7 and waybill <> 9:
        for state in customers_3[customer, state]:
          priced.lines[] -= customers_3[customer, state] * prices_2[state, sku]
      if waybill <> 2 and waybill <> 7 and waybill <> 9:
        deliveries_1[customer, sku] -= 1

    """

  expect_compile(reports, CommandResult { stdout })
}

test "the tables that work out a joined amount share a helper" with scenarios {
  reports = """
    CREATE TABLE products (sku INTEGER, kobo INTEGER);
    CREATE TABLE deliveries (sku INTEGER, cartons INTEGER);
    CREATE TABLE payments (paid INTEGER);
    CREATE VIEW invoices AS SELECT cartons * kobo AS due FROM deliveries d JOIN products p ON p.sku = d.sku;
    CREATE VIEW matched AS SELECT COUNT(*) AS pairs FROM invoices JOIN payments ON paid = due;
    """

  stdout = """
    report totals:
      matched.pairs[] = count
        over deliveries(sku, cartons), products(sku, kobo), payments(paid)
        where paid = cartons * kobo

    helper totals:
      deliveries_1[sku, cartons] = count
        over deliveries(sku, cartons)
      payments_2[paid] = count
        over payments(paid)
      products_3[sku, kobo] = count
        over products(sku, kobo)
      products_deliveries_4[kobo, cartons] = count
        over products(sku, kobo), deliveries(sku, cartons)

    on add products(sku, kobo):
      for cartons in deliveries_1[sku, cartons]:
        for paid in payments_2[paid]:
          if paid = cartons * kobo:
            matched.pairs[] += deliveries_1[sku, cartons] * payments_2[paid]
      for cartons in deliveries_1[sku, cartons]:
        products_deliveries_4[kobo, cartons] += deliveries_1[sku, cartons]
      products_3[sku, kobo] += 1

    on remove products(sku, kobo):
      for cartons in deliveries_1[sku, cartons]:
        for paid in payments_2[paid]:
          if paid = cartons * kobo:
            matched.pairs[] -= deliveries_1[sku, cartons] * payments_2[paid]
      for cartons in deliveries_1[sku, cartons]:
        products_deliveries_4[kobo, cartons] -= deliveries_1[sku, cartons]
      products_3[sku, kobo] -= 1

    on add deliveries(sku, cartons):
      for kobo in products_3[sku, kobo]:
        for paid in payments_2[paid]:
          if paid = cartons * kobo:
            matched.pairs[] += products_3[sku, kobo] * payments_2[paid]
      for kobo in products_3[sku, kobo]:
        products_deliveries_4[kobo, cartons] += products_3[sku, kobo]
      deliveries_1[sku, cartons] += 1

    on remove deliveries(sku, cartons):
      for kobo in products_3[sku, kobo]:
        for paid in payments_2[paid]:
          if paid = cartons * kobo:
            matched.pairs[] -= products_3[sku, kobo] * payments_2[paid]
      for kobo in products_3[sku, kobo]:
        products_deliveries_4[kobo, cartons] -= products_3[sku, kobo]
      deliveries_1[sku, cartons] -= 1

    on add payments(paid):
      for kobo, cartons in products_deliveries_4[kobo, cartons]:
        if paid = cartons * kobo:
          matched.pairs[] += products_deliveries_4[kobo, cartons]
      payments_2[paid] += 1

    on remove payments(paid):
      for kobo, cartons in products_deliveries_4[kobo, cartons]:
        if paid = cartons * kobo:
          matched.pairs[] -= products_deliveries_4[kobo, cartons]
      payments_2[paid] -= 1

    """

  expect_compile(reports, CommandResult { stdout })
}

const waybill_tables = """
  CREATE TABLE deliveries (waybill INTEGER, cartons INTEGER);
  CREATE TABLE cancelled (voided INTEGER);
  """

test "ANTI, SEMI and ASOF joins exit with 1, and aren't run as ordinary joins" with scenarios {
  (view, place, word) = each(
    (
      "CREATE VIEW kept AS SELECT SUM(cartons) FROM deliveries ANTI JOIN cancelled ON voided = waybill;",
      "3:57",
      "ANTI",
    ),
    (
      "CREATE VIEW lost AS SELECT cartons\nFROM deliveries semi JOIN cancelled ON voided = waybill;",
      "4:17",
      "SEMI",
    ),
    (
      "CREATE VIEW near AS SELECT COUNT(*) FROM cancelled c, deliveries AsOf INNER JOIN cancelled k "
        + "ON k.voided <= waybill;",
      "3:66",
      "ASOF",
    ),
  )

  message = "{word} JOIN isn't supported, and {word} can only be an alias after AS"
  expect_replay(
    "{waybill_tables}\n{view}\n",
    "add,deliveries,1,40\nadd,deliveries,2,7\nadd,cancelled,2\n",
    CommandResult { exit_code: 1, stderr: "triggers: reports.sql:{place}: {message}\n" },
  )
}

test "ANTI, SEMI and ASOF can name a table, a column and, after AS, an alias" with scenarios {
  reports = """
    CREATE TABLE deliveries (waybill INTEGER, asof TEXT, cartons INTEGER);
    CREATE TABLE semi (voided INTEGER);
    CREATE VIEW lost AS SELECT asof, SUM(anti.cartons) AS cartons
    FROM deliveries AS anti JOIN semi ON semi.voided = anti.waybill GROUP BY asof;
    """

  stdout = """
    == lost ==
    asof        cartons
    2027-01-07        7

    Replayed 3 changes. The reports matched a full recalculation after every change.

    """

  changes = "add,deliveries,1,2027-01-06,40\nadd,deliveries,2,2027-01-07,7\nadd,semi,2\n"
  expect_replay(reports, changes, CommandResult { stdout })
}
