"""Two made-up registers, for trying the command and for its tests.

`python3 demo/registers.py PORT` serves /land and /subsidy on this machine for five minutes. A
village's farms follow from its code, so the true numbers are known.
"""
import functools
import http.server
import json
import random
import sys
import threading
import time
import urllib.parse

PAGE_SIZE = 100
FIRST_NAMES = """Ana Boris Dragan Elena Filip Goran Hana Ivo Jelena Katarina Luka Marko Nada Olga
    Petar Ružica Stjepan Tomislav Vesna Zoran""".split()
SURNAMES = """Babić Barišić Blažević Bošnjak Filipović Grgić Horvat Jurić Knežević Kovač Lončar
    Marković Matić Novak Pavlović Perić Radić Šarić Tomić Vidović Vuković Živković""".split()


@functools.lru_cache(maxsize=64)
def farms(village):
    """Each farm as its entries in the land and subsidy registers, which are None if it's missing.

    A code such as "big-5000" gives a village with that many farms.
    """
    rng = random.Random(village)
    count = int(village[4:]) if village.startswith("big-") else rng.randint(60, 160)
    return [farm(rng, number) for number in range(1, count + 1)]


def farm(rng, number):
    first, last = rng.choice(FIRST_NAMES), rng.choice(SURNAMES)
    hectares = round(0.2 + rng.lognormvariate(1, 0.9), 2)
    parcels = [f"{number}/{part}" for part in range(1, rng.randint(2, 5))]
    land = {"id": f"L{number}", "holder": f"{first} {last}", "hectares": hectares, "parcels": parcels}

    # A claim for a subsidy is written another way, and may be a tenant's or leave parcels out.
    tenant = f"{rng.choice(FIRST_NAMES)} {rng.choice(SURNAMES)}"
    spellings = [f"{last.upper()}, {first}", f"{first[0]}. {last}", f"{first} {last[:-1]}", tenant]
    claimed = rng.choices([parcels, parcels[1:], []], [85, 12, 3])[0]
    subsidy = {
        "id": f"S{rng.randrange(10**10):010}",
        "holder": rng.choices(spellings, [75, 12, 10, 3])[0],
        "hectares": round(hectares * rng.uniform(0.85, 1.05), 2),
        "parcels": [f"0{parcel}".replace("/", "-") for parcel in claimed],
    }
    return {
        "land": land if rng.random() < 0.75 else None,
        "subsidy": subsidy if rng.random() < 0.6 else None,
    }


class Registers(http.server.BaseHTTPRequestHandler):
    protocol_version = "HTTP/1.1"
    disable_nagle_algorithm = True

    def do_GET(self):
        url = urllib.parse.urlsplit(self.path)
        query = dict(urllib.parse.parse_qsl(url.query))
        register = {"/land/holdings": "land", "/subsidy/holdings": "subsidy"}.get(url.path)
        if not register or "village" not in query:
            return self.send_error(404)

        holdings = [farm[register] for farm in farms(query["village"]) if farm[register]]
        start = int(query.get("cursor", 0))
        end = start + PAGE_SIZE
        page = {
            "village": query["village"],
            "total": len(holdings),
            "holdings": holdings[start:end],
            "next": str(end) if end < len(holdings) else None,
        }
        self.reply(json.dumps(page).encode())

    def reply(self, body):
        self.send_response(200)
        self.send_header("Content-Length", str(len(body)))
        self.end_headers()
        self.wfile.write(body)

    def log_message(self, *_):
        pass


def start(port, handler=Registers):
    """Serves until this process ends, and returns the settings that the command needs.

    Port 0 stands for any free one.
    """
    http.server.ThreadingHTTPServer.request_queue_size = 64
    server = http.server.ThreadingHTTPServer(("127.0.0.1", port), handler)
    threading.Thread(target=server.serve_forever, daemon=True).start()
    url = f"http://127.0.0.1:{server.server_port}"
    return {"LAND_URL": f"{url}/land", "SUBSIDY_URL": f"{url}/subsidy"}


if __name__ == "__main__":
    start(int(sys.argv[1]))
    time.sleep(300)
