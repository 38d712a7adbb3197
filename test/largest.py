#!/usr/bin/env python3
"""Runs the built server, in PROGRAM, on the largest requests that it allows and on real races.

It prints how long each large request took.
"""
import os
from concurrent.futures import ThreadPoolExecutor

from harness import PNG, Server

FIGURES = 5_000
LANGUAGES = 500
MESSAGES = 50_000
RELEASES = 1_000
SHOWN = 200
PICTURE_BYTES = 10 << 20
# How many figures get a picture with the most messages. All 5,000 are too slow for every run.
PICTURES = int(os.environ.get("PICTURES", 200))

server = Server(os.environ["PROGRAM"], log="server.log", report_over=0.2, timeout=120)
call, send = server.call, server.send


def message_id(number):
    return f"org.desktop.message-{number:05}".ljust(150, "x")  # 200 of these nearly fill a request's head


def table(word, size=MESSAGES):
    return {"messages": {message_id(n): f"{word} {n} ".ljust(170, "x") for n in range(size)}}


def showing(figure):
    return "&".join(f"message={message_id((figure + n * 241) % MESSAGES)}" for n in range(SHOWN))


def load_catalog():
    call("POST", "/languages", {"tag": "en", "name": "English"}, 201)
    call("POST", "/languages", {"tag": "de", "name": "Deutsch", "fallback": "en"}, 201)
    pages = {f"page-{p}": [f"f{(p + n) % FIGURES}" for n in range(40)] for p in range(FIGURES)}
    pages["index"] = [f"f{FIGURES - 1}"]
    for release in "12":
        call("POST", "/releases", {"name": release}, 201)
        call("PUT", f"/releases/{release}/pages", {"pages": pages}, 204)
        for language in ["en", "de"]:
            call("PUT", f"/releases/{release}/languages/{language}/messages", table(language), 204)
    call("PUT", "/releases/1/pages", {"pages": pages | {"more": ["one-too-many"]}}, 422)
    call("PUT", "/releases/1/languages/de/messages", table("de", MESSAGES + 1), 422)
    tiny = {f"{n:x}": "x" for n in range(1_100_000)}
    call("PUT", "/releases/1/languages/de/messages", {"messages": tiny}, 422)
    assert len(call("GET", "/releases/1/pages")["pages"]) == len(pages)


def replace_heaviest_table():
    """Each row's key holds its release, language and id, and a new id also removes an old row."""
    release, language = "r" * 128, "abc-Latn-419-aaaaaaaa-bbbbbbb-ccccc"
    call("POST", "/releases", {"name": release}, 201)
    call("POST", "/languages", {"tag": language, "name": "The longest tag"}, 201)
    path = f"/releases/{release}/languages/{language}/messages"
    for word in ["old", "new"]:
        messages = {f"{word}-{n:05}".ljust(326, "x"): "x" for n in range(MESSAGES)}  # nearly 16 MiB
        call("PUT", path, {"messages": messages}, 204)
        assert read_table(path) == messages


def replace_heaviest_barred_list():
    path = "/releases/1/barred"
    for word in ["old", "new"]:
        ids = [f"{word}-{n:04}" + "é" * 252 for n in range(1_000)]  # 512 bytes, and thrice that as sent
        call("PUT", path, {"messages": ids}, 204)
    assert call("PUT", path, {"messages": [f"{n:x}" for n in range(230_000)]}, 422)["error"] == "too_many"
    call("PUT", path, {"messages": [""] * 500_000}, 400)
    assert call("GET", path)["messages"] == ids
    call("PUT", path, {"messages": ["x"] * 400_000}, 204)  # nearly 2 MiB
    assert call("GET", path)["messages"] == ["x"]


def read_table(path):
    saved, cursor = {}, ""
    while cursor is not None:
        page = call("GET", f"{path}?from={cursor}")
        saved |= page["messages"]
        cursor = page.get("next")
    return saved


def load_pictures():
    def take(language, figure):
        path = f"/releases/1/languages/{language}/pictures/f{figure}?{showing(figure)}"
        call("PUT", path, PNG + f"{language} {figure}".encode(), 201)

    for language in ["en", "de"]:
        call("PUT", f"/languages/{language}/team/admin", status=204)
        with ThreadPoolExecutor(4) as pool:
            list(pool.map(lambda figure: take(language, figure), range(PICTURES)))


def race_downloads_with_replacements():
    path = "/releases/1/languages/de/pictures/f1"
    versions = [PNG + bytes([n]) * 20_000 for n in range(100)]
    call("PUT", f"{path}?{showing(1)}", versions[0])
    with ThreadPoolExecutor(7) as pool:
        writer = pool.submit(lambda: [call("PUT", f"{path}?{showing(1)}", v) for v in versions])

        def read(address):
            while not writer.done():
                assert call("GET", address) in versions

        list(pool.map(read, [path, "/releases/1/languages/de/figures/f1"] * 3))
        writer.result()


def race_downloads_with_removals():
    """While the German picture comes and goes, each download is labeled as what it really is."""
    path = "/releases/1/languages/de/pictures/f2"
    files = {language: PNG + f"{language} 2".encode() for language in ["de", "en"]}

    def remove_and_restore():
        for _ in range(100):
            call("DELETE", path, status=204)
            call("PUT", f"{path}?{showing(2)}", files["de"], 201)

    with ThreadPoolExecutor(7) as pool:
        writer = pool.submit(remove_and_restore)

        def read(address):
            while not writer.done():
                reply, content = send("GET", address)
                assert content == files[reply.getheader("content-language")]

        list(pool.map(read, ["/releases/1/languages/de/figures/f2"] * 6))
        writer.result()


def judge_longest_history():
    """Each release has one file for a figure, until the last rewords the last message in it."""
    call("POST", "/languages", {"tag": "es", "name": "Español"}, 201)
    call("PUT", "/languages/es/team/admin", status=204)
    ids = [f"m{n}" for n in range(SHOWN)]
    query = "&".join(f"message={id}" for id in ids)
    releases = [f"h{n}" for n in range(RELEASES - len(call("GET", "/releases")["releases"]))]
    call("POST", "/releases", {"name": releases[0]}, 201)
    for release in reversed(releases[1:]):  # Each of these moves all that came before it.
        call("POST", "/releases", {"name": release, "after": releases[0]}, 201)
    assert call("POST", "/releases", {"name": "more", "after": "1"}, 409)["error"] == "too_many"
    assert call("GET", "/releases")["releases"][-len(releases) :] == releases

    for release in releases:
        edition = f"/releases/{release}/languages/es"
        messages = {id: "usual" for id in ids} | {ids[-1]: "new" if release == releases[-1] else "usual"}
        call("PUT", f"/releases/{release}/pages", {"pages": {"intro": ["bar"]}}, 204)
        call("PUT", f"{edition}/messages", {"messages": messages}, 204)
        if release != releases[-1]:
            shown = "textless=true" if release == releases[0] else query
            call("PUT", f"{edition}/pictures/bar?{shown}&confirm=true", PNG, 201)
            call("PUT", f"/releases/{release}/barred", {"messages": ids}, 204)

    assert call("PUT", f"{edition}/pictures/bar?{query}", PNG, 409)["error"] == "outdated_file"
    assert call("GET", f"{edition}/figures/bar", status=404)["error"] == "no_current_picture"
    assert call("GET", f"{edition}/retakes")["retakes"][0]["reason"] == "outdated"
    pictures = call("GET", f"{edition}/figures/bar/review")["pictures"]
    assert [p["superseded_by"] for p in pictures] == [None] * (len(releases) - 2) + [releases[-2]]

    # The earlier releases list every message, which spares only the latest picture and the textless one.
    assert [p["barred_by"] for p in pictures] == [None] + [releases[-2]] * (len(pictures) - 2) + [None]
    assert call("GET", f"{edition}/figures/bar?stopgap=true") == PNG
    stopgap = call("GET", f"{edition}/manifest")["figures"][0]["stopgap"]
    assert (stopgap["taken_in"], stopgap["changes"]) == (releases[-2], ids[-1:])
    call("PUT", f"/releases/{releases[-1]}/barred", {"messages": ids}, 204)
    assert call("GET", f"{edition}/figures/bar?stopgap=true", status=404)["error"] == "no_current_picture"

    call("PUT", f"{edition}/pictures/bar?{query}", PNG + b"retaken", 201)
    assert call("GET", f"{edition}/manifest")["figures"][0]["picture"]["taken_in"] == releases[-1]


def adopt_most_languages():
    """Each adoption checks the new language's chain, so it's slowest when they share the room equally."""
    room = LANGUAGES - len(call("GET", "/languages")["languages"]) - 1
    chain = [f"xx-Latn-419-aaaaaaaa-bbbbbbb-{n:06}" for n in range(room // 2)]
    regions = [f"pt-Latn-419-aaaaaaaa-bbbbbbb-{n:06}" for n in range(room - len(chain))]
    for region in reversed(regions):
        call("POST", "/languages", {"tag": region, "name": "A region"}, 201)
    for tag, fallback in reversed(list(zip(chain, chain[1:] + regions[:1]))):
        call("POST", "/languages", {"tag": tag, "name": "A link", "fallback": fallback}, 201)

    added = call("POST", "/languages", {"tag": "pt", "name": "Português", "fallback": chain[0]}, 201)
    assert (added["chain"], added["adopted"]) == (["pt"] + chain + regions[:1], regions[1:])
    assert call("POST", "/languages", {"tag": "xx", "name": "One more"}, 409)["error"] == "too_many"
    chains = {each["tag"]: each["chain"] for each in call("GET", "/languages")["languages"]}
    assert all(chains[region] == [region] + added["chain"] for region in regions[1:])


def check_results(largest):
    for release, language in [("1", "de"), ("2", "en")]:
        figures = call("GET", f"/releases/{release}/languages/de/manifest")["figures"]
        assert len(figures) == FIGURES
        assert [f["picture"]["language"] for f in figures if f["picture"]] == [language] * PICTURES
    assert len(call("GET", "/releases/1/languages/de/retakes")["retakes"]) == FIGURES - PICTURES
    retakes = call("GET", "/releases/2/languages/de/retakes")["retakes"]
    assert len(retakes) == FIGURES and retakes[0]["pages_affected"] == 41
    assert call("GET", "/releases/2/languages/de/figures/f0") == largest
    assert read_table("/releases/2/languages/de/messages") == table("reworded")["messages"]


with server:
    load_catalog()
    replace_heaviest_table()
    replace_heaviest_barred_list()
    load_pictures()
    race_downloads_with_replacements()
    race_downloads_with_removals()
    judge_longest_history()
    adopt_most_languages()
    largest = PNG + os.urandom(PICTURE_BYTES - len(PNG))
    call("PUT", f"/releases/1/languages/en/pictures/f0?{showing(0)}", largest)
    call("PUT", "/releases/2/languages/de/messages", table("reworded"), 204)

    # What was acknowledged is really on the disk.
    server.kill()
    server.start()
    check_results(largest)
    server.stop()
