-- Sales less returns, on the same tables as reports.sql.
CREATE TABLE depots (depot TEXT, territory TEXT);
CREATE TABLE products (sku TEXT, price INTEGER);
CREATE TABLE deliveries (waybill INTEGER, depot TEXT, customer TEXT, sku TEXT, cartons INTEGER);
CREATE TABLE returns (waybill INTEGER, reason TEXT, cartons INTEGER);

CREATE VIEW moves AS
SELECT depot, sku, cartons FROM deliveries
UNION ALL
SELECT depot, sku, -r.cartons FROM returns r JOIN deliveries d ON d.waybill = r.waybill;

-- The second part gives every depot a row, so that one that sold nothing still has a line.
CREATE VIEW takings AS
SELECT depot, cartons * price AS naira FROM moves JOIN products ON products.sku = moves.sku
UNION ALL
SELECT depot, 0 FROM depots;

CREATE VIEW depot_net AS
SELECT depot, SUM(naira) AS naira FROM takings GROUP BY depot;

CREATE VIEW territory_net AS
SELECT territory, SUM(naira) AS naira
FROM takings JOIN depots ON depots.depot = takings.depot
GROUP BY territory;
