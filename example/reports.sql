-- Money is in whole naira.
CREATE TABLE depots (depot TEXT, territory TEXT);
CREATE TABLE products (sku TEXT, price INTEGER);
CREATE TABLE deliveries (waybill INTEGER, depot TEXT, customer TEXT, sku TEXT, cartons INTEGER);
CREATE TABLE returns (waybill INTEGER, reason TEXT, cartons INTEGER);

CREATE VIEW depot_volume AS
SELECT depot, COUNT(*) AS deliveries, SUM(cartons) AS cartons
FROM deliveries
GROUP BY depot;

CREATE VIEW territory_sales AS
SELECT territory, SUM(cartons * price) AS naira
FROM deliveries d
JOIN depots ON depots.depot = d.depot
JOIN products ON products.sku = d.sku
GROUP BY territory;

CREATE VIEW depot_losses AS
SELECT depot, COUNT(*) AS returns, SUM(r.cartons * price) AS naira
FROM returns r
JOIN deliveries d ON d.waybill = r.waybill
JOIN products ON products.sku = d.sku
WHERE reason IN ('damaged', 'expired')
GROUP BY depot;

-- Pairs of deliveries that took two different products to the same customer.
CREATE VIEW bought_together AS
SELECT a.sku AS first, b.sku AS second, COUNT(*) AS pairs
FROM deliveries a
JOIN deliveries b ON b.customer = a.customer AND a.sku < b.sku
GROUP BY a.sku, b.sku;
