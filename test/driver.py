"""What the scripts use to start the built server and call it."""
import contextlib, http.client, json, os, pathlib, re, subprocess, tarfile, time

SIZE = 50  # the most states, and the most events
PORT = int(os.environ["PORT"])
SETTINGS = {"ADMIN_EMAIL": "admin@example.com", "ADMIN_PASSWORD": "a-password", "SMTP": "log"}


def wait_for(what, find):
    for _ in range(600):
        try:
            if found := find():
                return found
        except OSError:
            pass
        time.sleep(0.1)
    raise SystemExit(f"gave up waiting for {what}")


def is_up():
    connection = http.client.HTTPConnection("127.0.0.1", PORT)
    connection.request("GET", "/healthz")
    return connection.getresponse().status == 200


@contextlib.contextmanager
def running_server():
    """Ends by killing the server, so a second one starts as it would after a crash."""
    with open("server.log", "a") as log:
        server = subprocess.Popen([os.environ["PROGRAM"]], env=os.environ | SETTINGS, stdout=log, stderr=log)
    try:
        wait_for("the server", is_up)
        yield
    finally:
        server.kill()
        server.wait()


def unpack_data(archive):
    """Gives the server data that an earlier version of the app saved."""
    os.mkdir("data", 0o700)
    tarfile.open(pathlib.Path(__file__).with_name(archive)).extractall()


class Person:
    def __init__(self, email=None):
        self.connection = http.client.HTTPConnection("127.0.0.1", PORT, timeout=60)
        self.headers = {"content-type": "application/json", "origin": f"http://127.0.0.1:{PORT}"}
        if email:
            self.call("account/sign_in", email=email, password="a-password")

    def call(self, export, /, **arguments):
        self.connection.request("POST", f"/_calls/{export}", json.dumps(arguments), self.headers)
        reply = self.connection.getresponse()
        body = reply.read()
        assert reply.status < 300, (export, reply.status, body)
        if cookies := reply.headers.get_all("set-cookie"):
            self.headers["cookie"] = "; ".join(cookie.split(";")[0] for cookie in cookies)
        return json.loads(body) if body else None


def invite(admin, name, role):
    email, links = f"{name.lower()}@example.com", lambda: re.findall(r"/reset#([\w.-]+)", open("server.log").read())
    sent = len(links())
    admin.call("people/invite", name=name, email=email, role=role)
    [code] = wait_for("the invitation", lambda: links()[sent:])
    Person().call("reset/set_password", code=code, password="a-password")
    return Person(email)


def settle(admin, engineer, id, place, answer):
    admin.call("proposals/propose", id=id, place=place, answer=answer)
    version = engineer.call("cells/open", id=id, place=place)["proposals"][0]["version"]
    engineer.call("decisions/agree", id=id, opened=version)


def fill_grid(admin, engineer, note):
    """Each event leads to its own state, apart from in the last state, which is a trap."""
    id = admin.call("sequences/start", details={"name": "Largest", "machine": "VM 800"})
    add = lambda kind, n: admin.call("terms/add", id=id, kind=kind, wording={"name": f"{kind} {n}"})
    states = [1] + [add("state", n) for n in range(1, SIZE)]
    for target in states:
        event = add("event", target)
        for state in states:
            place = {"state": state, "event": event}
            outcome = "stays" if state in (target, states[-1]) else {"goes_to": target}
            settle(admin, engineer, id, place, {"outcome": outcome, "note": note})
    return id


def timed(person, export, **arguments):
    began = time.monotonic()
    result = person.call(export, **arguments)
    print(f"{export} took {time.monotonic() - began:.3f} s")
    return result
