# Starts and calls the built server, for the scripts in this folder.
import contextlib, json, os, re, subprocess, tempfile, time, urllib.error, urllib.request


def wait_for(pattern, log):
    deadline = time.monotonic() + 60
    while not (found := re.search(pattern, open(log).read())):
        assert time.monotonic() < deadline, f"no {pattern!r} in:\n{open(log).read()}"
        time.sleep(0.05)
    return found


@contextlib.contextmanager
def server(**settings):
    with tempfile.TemporaryDirectory() as folder, open(f"{folder}/log", "w") as log:
        env = {"PORT": os.environ["PORT"], **settings}
        process = subprocess.Popen([os.environ["PROGRAM"]], cwd=folder, env=env, stdout=log, stderr=log)
        try:
            wait_for(r"ready \d+", log.name)
            yield log.name
        finally:
            process.kill()
            process.wait()


# Each client keeps its own cookies, so it stays signed in.
class Client:
    def __init__(self):
        self.opener = urllib.request.build_opener(
            urllib.request.ProxyHandler({}), urllib.request.HTTPCookieProcessor()
        )

    # Returns the status, with the result or the refusal's message.
    def call(self, export, **arguments):
        request = urllib.request.Request(
            f"{os.environ['URL']}/_calls/{export}",
            json.dumps(arguments).encode(),
            {"content-type": "application/json"},
        )
        try:
            reply = self.opener.open(request, timeout=60)
        except urllib.error.HTTPError as refusal:
            return refusal.code, json.load(refusal)["message"]
        return reply.status, json.load(reply)

    def send(self, export, **arguments):
        status, result = self.call(export, **arguments)
        assert status == 200, (export, status, result)
        return result
