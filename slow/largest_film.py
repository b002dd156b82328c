#!/usr/bin/env python3
# Logs the largest film that's allowed on the built server, and checks that its screens still load.
# It takes 10 to 20 minutes and 2 GB. Run `stet build && slow/largest_film.py`.
import http.client, json, os, re, subprocess, tempfile, time, uuid

PROGRAM, PORT = os.environ.get("PROGRAM", "tmp/main"), int(os.environ.get("PORT", 18080))
CUES, TAKES = 300, 200
PASSWORD = "a-long-password"


def wait_for(log, pattern):
    for _ in range(100):
        with open(log) as printed:
            if found := re.search(pattern, printed.read()):
                return found
        time.sleep(0.1)
    raise TimeoutError(pattern)


def signed_in(name):
    """Returns a function that calls an export as this user, or as a visitor if there's no name."""
    connection = http.client.HTTPConnection("127.0.0.1", PORT, timeout=60)
    headers = {"content-type": "application/json", "origin": f"http://127.0.0.1:{PORT}"}

    def call(export, **arguments):
        headers["idempotency-key"] = str(uuid.uuid4())
        connection.request("POST", f"/_calls/{export}", json.dumps(arguments), headers)
        reply = connection.getresponse()
        body = reply.read()
        assert reply.status == 200, (export, reply.status, body)
        if cookies := reply.headers.get_all("set-cookie"):
            headers["cookie"] = "; ".join(cookie.split(";")[0] for cookie in cookies)
        return json.loads(body)

    if name:
        call("account/sign_in", email=f"{name}@example.com", password=PASSWORD)
    return call


def invited(log, name):
    signed_in("admin")("people/invite", name=name, email=f"{name}@example.com", role="member")
    mail = wait_for(log, rf'to "{name}@example.com".*\n.*/reset#(\w+)')
    signed_in(None)("reset/set_password", code=mail[1], password=PASSWORD)
    return signed_in(name)


def check_largest_film(log):
    ada, eli = invited(log, "ada"), invited(log, "eli")
    film = ada("films/start", title="Harbor Lights")
    ada("crew/invite", film_id=film, email="eli@example.com", part="engineer")
    eli("crew/answer", film_id=film, accepts=True)

    whole_cue = dict(first=1, last=999)
    for position in range(CUES):
        entry = dict(slate=f"M{position}", title="Chase", bars=999, join_points="2-999")
        entry.update(run_up=8, ring_out=8, silences="500-999")
        cue = ada("cues/add", film_id=film, entry=entry)
        for number in range(1, TAKES + 1):
            take = dict(whole_cue, spoiled="1-999" if number > 1 else "", note="𝄞" * 300)
            called = dict(number=number, bars=whole_cue)
            eli("takes/log", film_id=film, cue_id=cue, called=called, entry=take)
        choice = ada("cues/one", film_id=film, id=cue)["choice"]
        ada("approvals/approve", film_id=film, cue_id=cue, seen=choice, pieces=choice["proposed"])

    cues = ada("progress/of_film", film_id=film)["cues"]
    ada("films/move_cue", film_id=film, cue_id=cues[-2]["id"], before=cues[0]["id"])
    assert ada("films/mine")[0]["approved_count"] == CUES
    assert len(cues) == CUES
    assert len(ada("approvals/sheet", film_id=film)["approved"]) == CUES


with tempfile.TemporaryDirectory() as folder, open(f"{folder}/log", "w") as output:
    settings = dict(os.environ, PORT=str(PORT), DATA=f"{folder}/data", SMTP="log")
    settings.update(ADMIN_EMAIL="admin@example.com", ADMIN_PASSWORD=PASSWORD)
    server = subprocess.Popen([PROGRAM], env=settings, stdout=output, stderr=output)
    try:
        wait_for(output.name, f"ready {PORT}")
        check_largest_film(output.name)
    finally:
        server.terminate()
        server.wait()

print("passed")
