"""Makes a table of contracts, as a load to time: python3 test/contracts.py [ROWS [SEED]] > FILE

It has 20 columns that depend on each other as real ones do, and 0.7% of its rows have a wrong value.
"""
import csv
import datetime
import itertools
import random
import sys

NAMES = """contract_id customer_id customer_name region segment sales_rep product category currency
    status signed start end term_months quantity list_price discount unit_price payment_days
    total""".split()
SOMETIMES_EMPTY = ["sales_rep", "signed", "discount", "payment_days"]
REGIONS = ["Northeast", "South", "Midwest", "West", "Europe", "Asia Pacific"]
CURRENCIES = ["USD", "USD", "USD", "USD", "EUR", "USD"]
SEGMENTS = {"Small": 15, "Midsize": 30, "Enterprise": 45, "Public": 60}
CATEGORIES = ["Software", "Hardware", "Support", "Training", "Cloud"]
WORDS = "Acme Birch Cedar Delta Ember Fjord Granite Harbor Iris Juniper Kestrel Lumen".split()
FIRST_DAY, TODAY = datetime.date(2021, 1, 1), datetime.date(2026, 1, 1)


def make_customer(rng, number):
    region, segment = rng.randrange(6), rng.choice(list(SEGMENTS))
    suffix = rng.choice([" LLC", " Ltd", " Group", ", Inc."])
    return {
        "customer_id": f"CU-{number:05}",
        "customer_name": f"{rng.choice(WORDS)} {rng.choice(WORDS)} {number}{suffix}",
        "region": REGIONS[region],
        "segment": segment,
        "sales_rep": f"Rep {region * 8 + rng.randrange(8):02}",
        "currency": CURRENCIES[region],
        "payment_days": SEGMENTS[segment],
    }


def make_contract(rng, number, customer, prices):
    product, term = rng.randrange(len(prices)), rng.choice([6, 12, 12, 24, 36])
    signed = FIRST_DAY + datetime.timedelta(rng.randrange(5 * 365))
    start = signed + datetime.timedelta(rng.randrange(30))
    end = start + datetime.timedelta(term * 365 // 12)
    quantity = 1 + min(int(rng.lognormvariate(3.5, 1.3)), 1999)
    discount = 5 * sum(quantity >= step for step in [10, 50, 100, 250, 500])
    cents = prices[product] * (100 - discount) // 100
    return customer | {
        "contract_id": f"C-{number:07}",
        "product": f"Product {product:02}",
        "category": CATEGORIES[product % 5],
        "status": "canceled" if rng.random() < 0.04 else "expired" if end < TODAY else "active",
        "signed": signed,
        "start": start,
        "end": end,
        "term_months": term,
        "quantity": quantity,
        "list_price": f"{prices[product] / 100:.2f}",
        "discount": f"{discount}%",
        "unit_price": f"{cents / 100:.2f}",
        "total": f"{cents * quantity * term / 100:.2f}",
    }


def make_table(row_count, seed):
    rng = random.Random(seed)
    customers = [make_customer(rng, number) for number in range(row_count // 12 + 1)]
    weights = list(itertools.accumulate((rank + 3) ** -0.85 for rank in range(len(customers))))
    prices = [rng.randrange(500, 90_000) for _ in range(40)]
    owners = rng.choices(customers, cum_weights=weights, k=row_count)
    rows = [make_contract(rng, number, owner, prices) for number, owner in enumerate(owners)]
    for row in rng.sample(rows, row_count * 7 // 1000):
        name = rng.choice(NAMES)
        row[name] = rng.choice(rows)[name]
    for row, name in itertools.product(rows, SOMETIMES_EMPTY):
        if rng.random() < 0.03:
            row[name] = ""
    rng.shuffle(rows)
    return rows


def write_table(file, row_count=100_000, seed=1):
    writer = csv.DictWriter(file, NAMES, lineterminator="\n")
    writer.writeheader()
    writer.writerows(make_table(row_count, seed))


if __name__ == "__main__":
    write_table(sys.stdout, *map(int, sys.argv[1:]))
