#!/usr/bin/env python3
"""Runs two copies of the built server on one database: a race between them, and the largest well."""
import json
import os
import subprocess
import time
import urllib.error
import urllib.parse
import urllib.request
from concurrent.futures import ThreadPoolExecutor
from decimal import Decimal

TOKEN = "the-admin-token-for-this-script"
PORTS = [int(os.environ["PORT"]), int(os.environ["PORT"]) + 1]
MAX_ENTRIES = 50_000
BARREL = Decimal("158.987")


def call(method, path, body=None, copy=0):
    request = urllib.request.Request(
        f"http://127.0.0.1:{PORTS[copy]}{path}",
        data=None if body is None else json.dumps(body, ensure_ascii=False).encode(),
        method=method,
        headers={"authorization": f"Bearer {TOKEN}", "content-type": "application/json"},
    )
    try:
        reply = urllib.request.urlopen(request, timeout=60)
    except urllib.error.HTTPError as refusal:
        reply = refusal
    text = reply.read()
    return reply.status, json.loads(text, parse_float=Decimal) if text.startswith(b"{") else None


def expect(status, method, path, body=None):
    began = time.monotonic()
    got, reply = call(method, path, body)
    print(f"{method} {path}: {got} in {time.monotonic() - began:.2f} s")
    assert got == status, reply
    return reply


def wait_until_serving(copy):
    for _ in range(300):
        try:
            return call("GET", "/healthz", copy=copy)
        except OSError:
            time.sleep(0.1)
    raise SystemExit("the server didn't start")


def name(kind, number):
    """A name of the greatest length, which differs from the others only at its end."""
    return f"{kind}{number}".rjust(40, "\N{OIL DRUM}")


def largest_program():
    mud = {
        "min_density": 1500,
        "max_density": 1510,
        "weighting": name("product", 49),
        "additives": [{"product": name("product", n), "kg_per_m3": 5} for n in range(10)],
    }
    return {
        "name": name("well", 0),
        "active_tank": {"name": name("active", 0), "capacity_liters": 1_000_000},
        "reserve_tanks": [{"name": name("tank", n), "capacity_liters": 1_000_000} for n in range(30)],
        "products": [{"name": name("product", n), "sack_kg": 1, "density": 4000} for n in range(50)],
        "layers": [
            {"name": name("layer", n), "top_m": 200 * n, "bottom_m": 200 * (n + 1), "cuttings_loss_percent": 500}
            for n in range(100)
        ],
        "sections": [
            {"name": name("section", n), "top_m": 1000 * n, "bottom_m": 1000 * (n + 1), "diameter_mm": 2000,
             "mud": mud, "spare_liters": 1_000_000}
            for n in range(20)
        ],
    }


def load(well, events):
    """Writes entries straight to the database, since sending each would replay all before it."""
    rows = "".join(
        f"{well}\t2020-01-01T12:00:00Z\t{json.dumps(event, ensure_ascii=False)}\t1\tnow\n" for event in events
    )
    statement = "copy entry (well_id, at, event, recorded_by, recorded_at) from stdin"
    subprocess.run(["psql", "-q", os.environ["DATABASE_URL"], "-c", statement], input=rows.encode(), check=True)


def two_copies_never_overflow_a_tank():
    well = expect(201, "POST", "/wells", largest_program())["id"]
    entry = {"event": {"type": "add", "tank": name("tank", 0), "fluid_liters": 40_000}}
    with ThreadPoolExecutor(10) as pool:
        statuses = list(pool.map(lambda n: call("POST", f"/wells/{well}/entries", entry, n % 2)[0], range(40)))
    assert sorted(statuses) == [201] * 25 + [409] * 15, statuses
    assert expect(200, "GET", f"/wells/{well}/state")["tanks"][1]["liters"] == 1_000_000


def with_denser_products(program, places):
    products = [{**each, "density": 4200} if n in places else each for n, each in enumerate(program["products"])]
    return {**program, "products": products}


def every_route_takes_a_full_well(program, events):
    well = expect(201, "POST", "/wells", program)["id"]
    assert len(events) == MAX_ENTRIES - 1
    load(well, events)

    path = f"/wells/{well}"
    entry = {"event": {"type": "delivery", "product": name("product", 0), "count": 1}}
    last = expect(201, "POST", f"{path}/entries", entry)["id"]
    assert expect(409, "POST", f"{path}/entries", entry)["code"] == "too_many_entries"
    last = expect(201, "POST", f"{path}/entries/{last}/correction", entry)["id"]
    expect(204, "DELETE", f"{path}/entries/{last}")
    expect(200, "PUT", path, {"revision": 1, "program": program})
    unused = with_denser_products(program, range(38))
    expect(200, "PUT", path, {"revision": 2, "program": unused})
    if events[0]["type"] == "delivery":
        used = with_denser_products(program, range(50))
        refusal = expect(409, "PUT", path, {"revision": 3, "program": used})
        assert (refusal["code"], refusal["field"]) == ("product_in_use", name("product", 38)), refusal
        assert refusal["error"].startswith(name("product", 38))
        expect(200, "PUT", path, {"revision": 3, "program": used, "rewrite_past": True})
    expect(200, "GET", f"{path}/entries")
    expect(200, "GET", f"{path}/state")
    assert expect(200, "GET", f"{path}/recipe")["mixes"]

    day = expect(200, "GET", f"{path}/days/2020-01-01")
    spent = day["closing_liters"] + day["named_loss_liters"] + day["unexplained_liters"]
    assert day["opening_liters"] + day["added_liters"] == spent

    barrels = day["barrels"]
    for total, figure in barrels.items():
        assert type(figure) is int and abs(figure * BARREL - day[f"{total}_liters"]) < BARREL, total
    assert barrels["opening"] + barrels["added"] == barrels["closing"] + barrels["named_loss"] + barrels["unexplained"]
    return day


def largest_entries():
    products = [name("product", n) for n in range(38, 50)]
    deliveries = [{"type": "delivery", "product": product, "count": 10_000_000} for product in products]
    addition = {"type": "add", "tank": name("tank", 29), "sacks": [{"product": p, "count": 1} for p in products]}
    return deliveries + [addition] * (MAX_ENTRIES - 1 - len(deliveries))


def most_drilling():
    # The mud starts in range, since no tankful could change the density of a hole this large.
    mud = {"type": "add", "tank": name("active", 0), "fluid_liters": 1000, "fluid_density": 1505}
    return [mud] + [
        {"type": "level", "tank": name("active", 0), "liters": 0, "depth_m": (n * 4) / 10}
        for n in range(2, MAX_ENTRIES)
    ]


def cased_program():
    """Each casing runs from the surface, through every layer above it."""
    program = largest_program()
    for n, section in enumerate(program["sections"]):
        section["casing"] = {"outer_diameter_mm": 1990 - 20 * n, "inner_diameter_mm": 1980 - 20 * n}
    return program


def most_casing():
    """Every section but the last is cased with no cement, and with as long a `stored` as a body has room for."""
    events = most_drilling()[:-19]
    stored = [{"tank": name("tank", n % 30), "liters": 1} for n in range(350)]
    for n in reversed(range(19)):
        job = {"type": "casing", "section": name("section", n), "cement_top_m": 1000 * (n + 1), "stored": stored}
        events.insert(2500 * (n + 1), job)
    return events


def the_longest_forecast_is_answered():
    """Each of the 20 sections has to draw off nearly all of the active tank, so its search runs to its end.
    So does the first one's in the mixing tank, which the others then count as empty."""
    program = largest_program()
    for n, section in enumerate(program["sections"]):
        low = [1040, 3950][n % 2]
        section.update(top_m=n, bottom_m=n + 1, diameter_mm=70)
        section["casing"] = {"outer_diameter_mm": 69.5 - n, "inner_diameter_mm": 69 - n}
        section["mud"] = {**section["mud"], "min_density": low, "max_density": low + 10}
    well = expect(201, "POST", "/wells", program)["id"]
    full = [
        {"type": "add", "tank": tank, "fluid_liters": 1_000_000, "fluid_density": 2500}
        for tank in [name("active", 0), name("tank", 0)]
    ]
    load(well, full + largest_entries()[:-1])

    recipe = expect(200, "GET", f"/wells/{well}/recipe?section={urllib.parse.quote(name('section', 19))}")
    assert recipe["forecast"] and recipe["order"][49]["needed_before"] > 0
    treated, fresh = recipe["mixes"]
    assert treated["draw_off_liters"] > 950_000 and fresh["starting_liters"] == 0


def main():
    servers = [
        subprocess.Popen(
            [os.environ["PROGRAM"]],
            env={**os.environ, "PORT": str(port), "ADMIN_TOKEN": TOKEN},
            stderr=open(f"server-{port}.log", "w"),
        )
        for port in PORTS
    ]
    try:
        for copy in range(2):
            wait_until_serving(copy)
        two_copies_never_overflow_a_tank()
        every_route_takes_a_full_well(largest_program(), largest_entries())
        assert len(every_route_takes_a_full_well(largest_program(), most_drilling())["layers"]) == 100
        layers = every_route_takes_a_full_well(cased_program(), most_casing())["layers"]
        assert sum(layer["behind_casing_liters"] > 0 for layer in layers) == 95
        the_longest_forecast_is_answered()
    except AssertionError:
        print(open(f"server-{PORTS[0]}.log").read()[-2000:])
        raise
    finally:
        for server in servers:
            server.terminate()
            server.wait()


main()
