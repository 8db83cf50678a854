"""What the scripts share: the built server, a client for it, and a mail relay that speaks TLS."""
import base64, collections, csv, io, json, os, re, socketserver, ssl, subprocess, threading, time
import urllib.request
from email import message_from_string

DAY = "/days/2027-03-02"
SMALL_DAY = {
    "time_zone": "Europe/Berlin",
    "people": [{"name": "Ann", "email": "ann@example.com"}],
    "scenes": [
        {"number": "1", "start": "2027-03-02T08:00", "location": "Pub", "people": ["ann@example.com"]}
    ],
}
PEOPLE, SCENES = 1000, 100


def largest_day(date, cast="person"):
    """Everyone is in every scene, and names, numbers and locations are as long as they may be."""
    emails = [f"{cast}-{i:04}@a-production.example.com" for i in range(PEOPLE)]
    return {
        "time_zone": "Europe/Berlin",
        "people": [
            {"name": f"{i:N>200}", "email": email, "makeup_minutes": i}
            for i, email in enumerate(emails)
        ],
        "scenes": [
            {
                "number": f"{i:S>20}",
                "start": f"{date}T{20 + i // 60}:{i % 60:02}",
                "location": "L" * 200,
                "people": emails,
            }
            for i in range(SCENES)
        ],
    }


class Conversation(socketserver.StreamRequestHandler):
    def say(self, line):
        time.sleep(self.server.delay)
        self.connection.sendall(line.encode() + b"\r\n")

    def handle(self):
        relay = self.server
        is_private, may_send = False, relay.login is None
        self.say("220 localhost")
        while line := self.rfile.readline().decode():
            if line.startswith("EHLO"):
                starttls = "250-STARTTLS\r\n" if relay.offers_tls and not is_private else ""
                auth = "250-AUTH PLAIN\r\n" if relay.login else ""
                self.say(f"250-localhost\r\n{starttls}{auth}250 HELP")
            elif line.startswith("STARTTLS"):
                self.say("220 go ahead")
                self.connection = relay.tls.wrap_socket(self.connection, server_side=True)
                self.rfile = self.connection.makefile("rb")
                is_private = True
            elif line.startswith("AUTH PLAIN"):
                login = tuple(base64.b64decode(line.split()[2]).decode().split("\0")[1:])
                relay.logins_tried.append(login)
                may_send = login == relay.login
                self.say("235 2.7.0 welcome" if may_send else "535 5.7.8 wrong login")
            elif line.startswith("QUIT"):
                return
            elif not may_send:
                self.say("530 5.7.0 log in first")
            elif line.startswith("RCPT"):
                self.address = re.search("<(.*)>", line)[1]
                self.say(relay.address_replies.get(self.address, "250 ok"))
            elif line.startswith("DATA"):
                self.say("354 go ahead")
                self.take_mail()
            else:
                self.say("250 ok")

    def finish(self):
        self.server.ended.append(self.client_address)

    def take_mail(self):
        text = ""
        while (line := self.rfile.readline().decode()) != ".\r\n":
            if not line:
                return
            text += line
        if self.address in self.server.to_defer:
            self.server.to_defer.remove(self.address)
            return self.say("421 4.3.2 try again")
        if refusal := self.server.last_line_replies.get(self.address):
            return self.say(refusal)
        revision = int(re.search(r"This is revision (\d+)", text)[1])
        body = message_from_string(text).get_payload(decode=True)
        self.server.texts[self.address] = body.decode()
        self.server.accepted.append((self.address, revision))
        self.say("250 ok")


class Relay(socketserver.ThreadingTCPServer):
    request_queue_size = 64
    daemon_threads = True
    allow_reuse_address = True
    port = int(os.environ["PORT"]) + 1

    def __init__(self, login=None):
        """`login` is the (user, password) that it demands, if any."""
        super().__init__(("127.0.0.1", self.port), Conversation)
        self.login = login
        self.offers_tls = True
        self.delay = 0  # seconds before each reply
        self.to_defer = set()  # addresses whose next mail is deferred, after its last line
        self.address_replies = {}  # how it refuses each of these addresses
        self.last_line_replies = {}  # the same, but only after the mail's last line
        self.accepted = []  # (address, revision) for each mail that it took
        self.texts = {}  # the last mail that it took for each address
        self.logins_tried = []
        self.ended = []  # an entry for each conversation that's over
        subprocess.run(
            "openssl req -x509 -newkey ec -pkeyopt ec_paramgen_curve:P-256 -nodes -days 1"
            " -subj /CN=localhost -addext subjectAltName=DNS:localhost"
            " -addext basicConstraints=CA:FALSE -keyout key.pem -out cert.pem".split(),
            check=True, capture_output=True)
        self.tls = ssl.SSLContext(ssl.PROTOCOL_TLS_SERVER)
        self.tls.load_cert_chain("cert.pem", "key.pem")
        threading.Thread(target=self.serve_forever, daemon=True).start()


def launch(log=None, **more_settings):
    settings = {
        "ADMIN_NAME": "admin",
        "ADMIN_PASSWORD": "a long password",
        "MAIL_FROM": "calls@example.com",
        "SMTP": f"localhost:{Relay.port}",
        "SSL_CERT_FILE": os.path.abspath("cert.pem"),
    }
    env = os.environ | settings | more_settings
    return subprocess.Popen([os.environ["PROGRAM"]], env=env, stdout=subprocess.PIPE, stderr=log)


def start_server(log=None, **more_settings):
    began = time.time()
    server = launch(log, **more_settings)
    assert server.stdout.readline().startswith(b"ready"), "the server didn't start"
    print(f"started in {time.time() - began:.2f} s")
    return server


def stop(server):
    server.terminate()
    assert server.wait(30) == 0, "the server didn't stop cleanly"


class Admin:
    """A client that has logged in as the admin."""

    def __init__(self):
        self.headers = {"content-type": "application/json"}
        reply = self.call("POST", "/login", {"name": "admin", "password": "a long password"})
        self.headers["authorization"] = "Bearer " + json.loads(reply)["token"]

    def call(self, method, path, body=None):
        data = body and json.dumps(body, separators=(",", ":")).encode()
        request = urllib.request.Request(os.environ["URL"] + path, data, self.headers, method=method)
        began = time.time()
        with urllib.request.urlopen(request) as reply:
            text = reply.read().decode("utf-8-sig")
        print(f"{method} {path}: sent {len(data or '')}, got {len(text)}, {time.time() - began:.2f} s")
        return text

    def rows(self, path):
        return list(csv.DictReader(io.StringIO(self.call("GET", path + "/sheet.csv"))))

    def marks(self, path=DAY):
        return collections.Counter(row["Mail"] for row in self.rows(path))


def wait_for(condition):
    deadline = time.time() + 240
    while not condition():
        assert time.time() < deadline, "the mail didn't go out"
        time.sleep(1)
