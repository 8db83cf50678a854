#!/usr/bin/env python3
"""Runs the largest day through the built server, with a real SMTP conversation over TLS."""
import collections, csv, io, json, os, re, socketserver, ssl, subprocess, threading, time
import urllib.request

PEOPLE, SCENES = 1000, 100
RELAY_PORT = int(os.environ["PORT"]) + 1
DAY = "/days/2027-03-02"

accepted = []  # (address, revision) for each mail that the relay took
to_defer = set()  # addresses whose next mail is deferred, after its last line


class Relay(socketserver.StreamRequestHandler):
    def say(self, line):
        self.connection.sendall(line.encode() + b"\r\n")

    def handle(self):
        self.say("220 localhost")
        while line := self.rfile.readline().decode():
            if line.startswith("EHLO"):
                self.say("250-localhost\r\n250 STARTTLS")
            elif line.startswith("STARTTLS"):
                self.say("220 go ahead")
                self.connection = tls.wrap_socket(self.connection, server_side=True)
                self.rfile = self.connection.makefile("rb")
            elif line.startswith("RCPT"):
                self.address = re.search("<(.*)>", line)[1]
                self.say("250 ok")
            elif line.startswith("DATA"):
                self.say("354 go ahead")
                self.take_mail()
            elif line.startswith("QUIT"):
                return
            else:
                self.say("250 ok")

    def take_mail(self):
        text = ""
        while (line := self.rfile.readline().decode()) != ".\r\n":
            if not line:
                return
            text += line
        if self.address in to_defer:
            to_defer.remove(self.address)
            return self.say("421 4.3.2 try again")
        accepted.append((self.address, int(re.search(r"This is revision (\d+)", text)[1])))
        self.say("250 ok")


def start_server():
    settings = {
        "ADMIN_NAME": "admin",
        "ADMIN_PASSWORD": "a long password",
        "MAIL_FROM": "calls@example.com",
        "SMTP": f"localhost:{RELAY_PORT}",
        "SSL_CERT_FILE": os.path.abspath("cert.pem"),
    }
    command = [os.environ["PROGRAM"]]
    server = subprocess.Popen(command, env=os.environ | settings, stdout=subprocess.PIPE)
    assert server.stdout.readline().startswith(b"ready"), "the server didn't start"
    return server


def call(method, path, body=None):
    headers = {"content-type": "application/json"}
    if token:
        headers["authorization"] = f"Bearer {token}"
    data = body and json.dumps(body, separators=(",", ":")).encode()
    request = urllib.request.Request(os.environ["URL"] + path, data, headers, method=method)
    began = time.time()
    with urllib.request.urlopen(request) as reply:
        text = reply.read().decode("utf-8-sig")
    print(f"{method} {path}: sent {len(data or '')}, got {len(text)}, {time.time() - began:.2f} s")
    return text


def marks():
    sheet = csv.DictReader(io.StringIO(call("GET", DAY + "/sheet.csv")))
    return collections.Counter(row["Mail"] for row in sheet)


def wait_for(condition):
    deadline = time.time() + 240
    while not condition():
        assert time.time() < deadline, "the mail didn't go out"
        time.sleep(1)


subprocess.run(
    "openssl req -x509 -newkey ec -pkeyopt ec_paramgen_curve:P-256 -nodes -days 1 -subj /CN=localhost"
    " -addext subjectAltName=DNS:localhost -addext basicConstraints=CA:FALSE"
    " -keyout key.pem -out cert.pem".split(), check=True, capture_output=True)
tls = ssl.SSLContext(ssl.PROTOCOL_TLS_SERVER)
tls.load_cert_chain("cert.pem", "key.pem")
socketserver.ThreadingTCPServer.request_queue_size = 64
socketserver.ThreadingTCPServer.daemon_threads = True
socketserver.ThreadingTCPServer.allow_reuse_address = True
relay = socketserver.ThreadingTCPServer(("127.0.0.1", RELAY_PORT), Relay)
threading.Thread(target=relay.serve_forever, daemon=True).start()

# Everyone is in every scene, and names, numbers and locations are as long as they may be.
emails = [f"person-{i:04}@a-production.example.com" for i in range(PEOPLE)]
day = {
    "time_zone": "Europe/Berlin",
    "people": [
        {"name": f"{i:N>200}", "email": email, "makeup_minutes": i}
        for i, email in enumerate(emails)
    ],
    "scenes": [
        {
            "number": f"{i:S>20}",
            "start": f"2027-03-02T{20 + i // 60}:{i % 60:02}",
            "location": "L" * 200,
            "people": emails,
        }
        for i in range(SCENES)
    ],
}

token, server = None, start_server()
try:
    token = json.loads(call("POST", "/login", {"name": "admin", "password": "a long password"}))["token"]
    call("PUT", DAY, day)
    wait_for(lambda: len(accepted) >= PEOPLE)
    wait_for(lambda: marks() == {"accepted": PEOPLE})
    assert sorted(accepted) == [(email, 1) for email in emails]

    # The day and its mail are really on the disk, so a change for one person mails only them.
    server.kill()
    server.wait()
    server = start_server()
    day = json.loads(call("GET", DAY))
    day["people"][7]["wardrobe_minutes"] = 5
    call("PUT", DAY, day)
    wait_for(lambda: marks() == {"accepted": PEOPLE})
    assert accepted[PEOPLE:] == [(emails[7], 2)]

    # A mail that's deferred after its last line wasn't sent, so undoing its change needs no other.
    to_defer.add(emails[7])
    day["people"][7]["wardrobe_minutes"] = 10
    call("PUT", DAY, day)
    wait_for(lambda: not to_defer)
    assert marks() == {"accepted": PEOPLE - 1, "NOT ACCEPTED: still trying": 1}
    day["people"][7]["wardrobe_minutes"] = 5
    call("PUT", DAY, day)
    wait_for(lambda: marks() == {"accepted": PEOPLE})
    assert len(accepted) == PEOPLE + 1

    assert json.loads(call("POST", DAY + "/resend"))["revision"] == 4
    assert json.loads(call("GET", "/days"))["days"] == [{"date": "2027-03-02", "revision": 4}]

    server.terminate()
    assert server.wait(30) == 0, "the server didn't stop cleanly"
finally:
    server.kill()
