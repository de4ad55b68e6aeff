"""Runs the built server for the scripts beside this file, and calls it as its page would."""
import http.client, json, os, re, subprocess, sys, time

PORT = int(os.environ["PORT"])
PASSWORD = "a-long-enough-password"


class Server:
    def __init__(self, folder):
        self.folder, self.log, self.process = folder, f"{folder}/log", None

    def start(self):
        settings = dict(DATA=f"{self.folder}/data", SMTP="log", ADMIN_EMAIL="admin@example.com", ADMIN_PASSWORD=PASSWORD)
        with open(self.log, "w") as output:
            self.process = subprocess.Popen([os.environ["PROGRAM"]], env=os.environ | settings, stdout=output, stderr=output)
        self.wait_for("listening on")

    def kill(self):
        self.process.kill()
        self.process.wait()

    def wait_for(self, pattern, count=1):
        """Returns the pattern's `count`th match in the log."""
        for _ in range(600):
            with open(self.log, "rb") as file:
                whole_lines = file.read().rpartition(b"\n")[0]  # The server may be partway through one.
            found = re.findall(pattern, whole_lines.decode())
            if len(found) >= count:
                return found[count - 1]
            time.sleep(0.1)
        sys.exit(f"The server never logged {pattern}")


class Client:
    def __init__(self, name=None):
        self.name, self.cookie = name, ""

    def post(self, export, arguments):
        connection = http.client.HTTPConnection("127.0.0.1", PORT, timeout=60)
        headers = {"content-type": "application/json", "cookie": self.cookie}
        connection.request("POST", f"/_calls/{export}", json.dumps(arguments), headers)
        reply = connection.getresponse()
        cookies = [value.split(";")[0] for value in reply.headers.get_all("set-cookie") or []]
        self.cookie = "; ".join(cookies) or self.cookie
        return reply.status, reply.read().decode()

    def call(self, export, **arguments):
        status, text = self.post(export, arguments)
        assert status < 300, (export, status, text)
        return json.loads(text) if text else None

    def is_refused(self, message, export, **arguments):
        status, text = self.post(export, arguments)
        assert 400 <= status < 500 and message in text, (export, status, text)


def signed_in(name, email):
    client = Client(name)
    client.call("account/sign_in", email=email, password=PASSWORD)
    return client


def invite(buyer, server, number, name):
    """Returns the `number`th person to be invited since the server started, signed in."""
    email = f"person{number}@example.com"
    buyer.call("people/invite", name=name, email=email, role="member")
    code = server.wait_for(r"/reset#([\w-]+)", number)
    Client().call("reset/set_password", code=code, password=PASSWORD)
    return signed_in(name, email)


def check(sent, expected):
    assert sent == expected, f"The server sent\n{sent}\nbut the model has\n{expected}"
