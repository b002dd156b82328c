#!/usr/bin/env python3
# Starts the built server on data that was saved by the last build without run-ups. That has one cue
# of 32 bars, whose take 1 spoiled bar 12 and whose take 2 is bars 9-16. Takes 1, 2 and 1 are approved.
import http.client, json, os, pathlib, subprocess, tarfile, tempfile, uuid

PROGRAM, PORT = os.environ["PROGRAM"], int(os.environ["PORT"])
SAMPLE = pathlib.Path(__file__).parent / "samples/before_run_ups.tar.gz"
headers = {"content-type": "application/json", "origin": f"http://127.0.0.1:{PORT}"}


def call(export, **arguments):
    connection = http.client.HTTPConnection("127.0.0.1", PORT, timeout=60)
    headers["idempotency-key"] = str(uuid.uuid4())
    connection.request("POST", f"/_calls/{export}", json.dumps(arguments), headers)
    reply = connection.getresponse()
    body = reply.read()
    assert reply.status == 200, (export, reply.status, body)
    if cookies := reply.headers.get_all("set-cookie"):
        headers["cookie"] = "; ".join(cookie.split(";")[0] for cookie in cookies)
    return json.loads(body)


def check_old_cue():
    call("account/sign_in", email="ada@example.com", password="a-long-password")
    film = call("films/mine")[0]["id"]
    cue = call("progress/of_film", film_id=film)["cues"][0]["id"]
    shown = call("cues/one", film_id=film, id=cue)
    entry, (pieces, _) = shown["entry"], shown["choice"]["approval"]["given"]
    assert (entry["run_up"], entry["ring_out"], entry["silences"]) == (0, 0, ""), entry
    assert [piece["take_number"] for piece in pieces] == [1, 2, 1], pieces
    assert shown["choice"]["proposed"] == pieces and shown["to_play"] == [], shown

    retitled = dict(entry, title="Opening")
    call("cues/change", film_id=film, id=cue, change=dict(was=entry, now=retitled))
    assert call("cues/one", film_id=film, id=cue) == dict(shown, entry=retitled)


with tempfile.TemporaryDirectory() as folder, tarfile.open(SAMPLE) as sample:
    sample.extractall(folder)
    settings = dict(os.environ, DATA=f"{folder}/data", DATA_THERE="1", SMTP="log")
    server = subprocess.Popen(
        [PROGRAM], env=settings, stdout=subprocess.PIPE, stderr=subprocess.STDOUT, text=True
    )
    try:
        assert any(f"ready {PORT}" in line for line in server.stdout), "the server didn't start"
        check_old_cue()
    finally:
        server.terminate()
        server.communicate()

print("passed")
