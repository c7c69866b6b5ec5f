-- Prices are in kobo, and VAT is 7.5%.
CREATE TABLE deliveries (depot TEXT, cartons INTEGER, kobo INTEGER);

CREATE VIEW sales AS
SELECT depot,
       SUM(cartons * kobo) / 100 AS naira,
       SUM(cartons * kobo * 75) / 100000 AS vat
FROM deliveries GROUP BY depot;
