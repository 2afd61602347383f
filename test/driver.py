"""What the scripts use to start the built server and call it."""
import http.client, json, os, re, subprocess, time

PORT = int(os.environ["PORT"])
SETTINGS = {"ADMIN_EMAIL": "admin@example.com", "ADMIN_PASSWORD": "a-password", "SMTP": "log"}


def wait_for(what, find):
    for _ in range(600):
        try:
            if found := find():
                return found
        except OSError:
            pass
        time.sleep(0.1)
    raise SystemExit(f"gave up waiting for {what}")


def start_server():
    log = open("server.log", "a")
    return subprocess.Popen([os.environ["PROGRAM"]], env=os.environ | SETTINGS, stdout=log, stderr=log)


def is_up():
    connection = http.client.HTTPConnection("127.0.0.1", PORT)
    connection.request("GET", "/healthz")
    return connection.getresponse().status == 200


class Person:
    def __init__(self, email=None):
        self.connection = http.client.HTTPConnection("127.0.0.1", PORT, timeout=60)
        self.headers = {"content-type": "application/json", "origin": f"http://127.0.0.1:{PORT}"}
        if email:
            self.call("account/sign_in", email=email, password="a-password")

    def call(self, export, /, **arguments):
        self.connection.request("POST", f"/_calls/{export}", json.dumps(arguments), self.headers)
        reply = self.connection.getresponse()
        body = reply.read()
        assert reply.status < 300, (export, reply.status, body)
        if cookies := reply.headers.get_all("set-cookie"):
            self.headers["cookie"] = "; ".join(cookie.split(";")[0] for cookie in cookies)
        return json.loads(body) if body else None


def invite(admin, name, role):
    email, links = f"{name.lower()}@example.com", lambda: re.findall(r"/reset#([\w.-]+)", open("server.log").read())
    sent = len(links())
    admin.call("people/invite", name=name, email=email, role=role)
    [code] = wait_for("the invitation", lambda: links()[sent:])
    Person().call("reset/set_password", code=code, password="a-password")
    return Person(email)
