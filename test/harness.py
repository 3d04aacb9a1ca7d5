"""Helpers for the scripts, each of which runs two built servers on one database, beside a real
SMTP listener."""
import email
import email.policy
import json
import os
import queue
import socketserver
import subprocess
import threading
import time
import urllib.error
import urllib.request
from concurrent.futures import ThreadPoolExecutor
from contextlib import contextmanager
from datetime import datetime, timedelta, timezone

PORTS = [int(os.environ["PORT"]), int(os.environ["PORT"]) + 1]
ADMINS = ["admin", "deputy"]
PASSWORD = "a password for the script"

received = []  # Each mail that the relay kept, as (address, message).
# What the relay does at the end of the first mail to an address. It accepts any later one.
troubles = {"deferred@lists.example": "defer", "silent@lists.example": "keep and hang up"}
recipient_replies = {}  # What the relay answers to RCPT for an address, if it isn't 250.
held_answers = {}  # For an address, the queue from which its next mail's trouble is awaited.
outage = threading.Event()  # While this is set, the relay hangs up on every caller.
stuck = set()  # The relay never answers when it's given one of these addresses.
stalled = set()  # The connections on which that has happened, until the server hangs up.


class Relay(socketserver.StreamRequestHandler):
    def handle(self):
        if outage.is_set():
            return
        self.wfile.write(b"220 relay\r\n")
        for line in self.rfile:
            if line.startswith(b"RCPT"):
                address = line.decode().split("<")[1].split(">")[0]
                if address in stuck:
                    return self.stall()
                self.wfile.write(recipient_replies.get(address, b"250 ok\r\n"))
                continue
            if line.startswith(b"DATA"):
                self.wfile.write(b"354 go on\r\n")
                return self.take_mail(address)
            self.wfile.write(b"250 ok\r\n")

    def stall(self):
        stalled.add(self.connection)
        self.rfile.read()
        stalled.remove(self.connection)

    def take_mail(self, address):
        content = b""
        while (line := self.rfile.readline()) != b".\r\n":
            if not line:
                return
            content += line.removeprefix(b".")

        trouble = troubles.pop(address, None)
        if held := held_answers.pop(address, None):
            trouble = held.get(timeout=60)
        if trouble == "defer":
            self.wfile.write(b"451 try again later\r\n")
            return
        received.append((address, email.message_from_bytes(content, policy=email.policy.default)))
        if trouble is None:
            self.wfile.write(b"250 accepted\r\n")


def call(token, method, path, body=None, server=0):
    request = urllib.request.Request(
        f"http://127.0.0.1:{PORTS[server]}{path}",
        data=None if body is None else json.dumps(body).encode(),
        headers={"content-type": "application/json", "authorization": f"Bearer {token}"},
        method=method,
    )
    try:
        reply = urllib.request.urlopen(request, timeout=60)
    except urllib.error.HTTPError as refusal:
        reply = refusal
    content = reply.read()
    return reply.status, json.loads(content) if content.startswith(b"{") else None


def succeed(*arguments, **options):
    status, reply = call(*arguments, **options)
    assert 200 <= status < 300, (arguments[1:3], status, reply)
    return reply


def wait_for(condition, seconds=60):
    deadline = time.monotonic() + seconds
    while not (result := condition()):
        assert time.monotonic() < deadline, "gave up waiting"
        time.sleep(0.05)
    return result


def at_once(*actions):
    with ThreadPoolExecutor(len(actions)) as pool:
        return list(pool.map(lambda action: action(), actions))


def is_up(server):
    try:
        return call("", "GET", "/healthz", server=server)[0] == 200
    except OSError:
        return False


def mail_to(address):
    return [message for to, message in received if to == address]


def subjects_to(address):
    return [message["subject"] for message in mail_to(address)]


def from_now(seconds):
    return (datetime.now(timezone.utc) + timedelta(seconds=seconds)).isoformat()


def as_lines(text):
    """SMTP ends every line with CR LF, including the last."""
    return text.replace("\r\n", "\n").removesuffix("\n").split("\n")


def run_sql(statement):
    command = ["psql", "-qAt", "-c", statement, os.environ["DATABASE_URL"]]
    return subprocess.check_output(command, text=True).strip()


LIST_LOCKS = "select count(*) from pg_locks where relation = 'subscriber_list'::regclass and "


@contextmanager
def lists_locked():
    """Holds up each request at the point where it first uses the lists."""
    psql = ["psql", "-q", os.environ["DATABASE_URL"]]
    with subprocess.Popen(psql, stdin=subprocess.PIPE) as holder:
        holder.stdin.write(b"begin; lock table subscriber_list;\n")
        holder.stdin.flush()
        wait_for(lambda: run_sql(LIST_LOCKS + "mode = 'AccessExclusiveLock' and granted") == "1")
        yield


def sign_in(name):
    login = {"email": f"{name}@county.example", "password": PASSWORD}
    return succeed("", "POST", "/login", login)["token"]


def hire(admin, name, role):
    address = f"{name}@county.example"
    succeed(admin, "POST", "/people", {"email": address, "role": role})
    code = wait_for(lambda: mail_to(address))[0].get_content().split()[-1]
    succeed("", "POST", "/password", {"code": code, "password": PASSWORD})
    return sign_in(name)


class Desk:
    def __init__(self):
        self.admin = sign_in("admin")
        self.author = hire(self.admin, "ann", "author")
        self.supervisors = [hire(self.admin, name, "supervisor") for name in ["sam", "sue", "sid"]]

    def sign_in_again(self):
        self.admin, self.author = sign_in("admin"), sign_in("ann")
        self.supervisors = [sign_in(name) for name in ["sam", "sue", "sid"]]

    def subscribe(self, area, address):
        succeed(self.admin, "POST", "/lists", {"area": area, "address": address})

    def draft(self, area, headline="Flood", text="Leave now.", **more):
        wording = {"headline": headline, "area": area, "text": text, **more}
        return succeed(self.author, "POST", "/alerts", wording)["id"]

    def follow(self, alert, headline="All clear", text="Go home."):
        wording = {"headline": headline, "text": text}
        return succeed(self.author, "POST", f"/alerts/{alert}/follow-ups", wording)["id"]

    def approve(self, index, alert, revision=1):
        path = f"/alerts/{alert}/revisions/{revision}/approvals"
        return call(self.supervisors[index], "POST", path, server=index % 2)[0]

    def queue(self, alert, revision=1):
        assert [self.approve(index, alert, revision) for index in [0, 1]] == [201, 201]

    def show(self, alert):
        return succeed(self.author, "GET", f"/alerts/{alert}")

    def statuses(self, alert):
        return [delivery["status"] for delivery in self.show(alert)["deliveries"]]

    def expect_mailed(self, alert, address, headline, text):
        wait_for(lambda: self.statuses(alert) == ["sent"])
        [message] = mail_to(address)
        assert message["subject"] == headline, (message["subject"], headline)
        assert as_lines(message.get_content()) == as_lines(text), (message.get_content(), text)


settings = {
    **os.environ,
    "SMTP_TLS": "false",
    "MAIL_FROM": "alerts@county.example",
    "ADMIN_PASSWORD": PASSWORD,
}
running = []


def start_servers(*indexes):
    """Starts these at the same moment, and waits until they're all up."""
    for index in indexes:
        own = {"PORT": str(PORTS[index]), "ADMIN_EMAIL": f"{ADMINS[index]}@county.example"}
        running.append(subprocess.Popen([os.environ["PROGRAM"]], env={**settings, **own}))
    wait_for(lambda: all(is_up(index) for index in indexes))


def stop_servers():
    while running:
        server = running.pop()
        server.kill()
        server.wait()


def run(names):
    """Runs the tests among a script's global names."""
    socketserver.ThreadingTCPServer.request_queue_size = 64
    relay = socketserver.ThreadingTCPServer(("127.0.0.1", 0), Relay)
    relay.daemon_threads = True
    threading.Thread(target=relay.serve_forever, daemon=True).start()
    settings["SMTP"] = f"127.0.0.1:{relay.server_address[1]}"

    try:
        start_servers(0)
        start_servers(1)
        desk = Desk()
        for name, test in list(names.items()):
            if name.startswith("test_"):
                started = time.monotonic()
                test(desk)
                print(f"{name}: passed in {time.monotonic() - started:.1f} s", flush=True)
    finally:
        stop_servers()
