#!/usr/bin/env python3
# Checks what README.md says about mail on the built server. A scene can't, since tests may always
# print mail, as `stet run` does.
import os
from built_server import Client, server, wait_for

asha = {"email": "asha@example.com", "password": "a-long-password"}


def call(export, **arguments):
    return Client().call(export, **arguments)


# The log says why, and an admin can still sign in.
def check_nobody_can_join(**settings):
    cant_send = (403, "This site can't send email yet.")
    with server(ADMIN_EMAIL="admin@example.com", ADMIN_PASSWORD="a-long-password", **settings) as log:
        assert call("account/join", name="Asha", code=None, **asha) == cant_send
        assert call("reset/send_link", email="admin@example.com") == cant_send
        assert call("account/sign_in", email="admin@example.com", password="a-long-password")[0] == 200
        wait_for("nobody can join, be invited or reset a password", log)


def check_printed_code_lets_one_join(**settings):
    with server(**settings) as log:
        assert call("account/join", name="Asha", code=None, **asha)[0] == 200
        code = wait_for(r"mail: +(\w{4}-\w{4}-\w{4})", log)[1]
        assert call("account/join", name="Asha", code=code, **asha)[0] == 200
        assert call("account/sign_in", **asha)[0] == 200


check_nobody_can_join(SMTP="127.0.0.1:25", MAIL_FROM="app@example.com")
check_printed_code_lets_one_join(SMTP="log")

# Without --thorough, `stet test --scripts` makes a development build, which has no .needs file. With
# no mail settings, that prints its mail, as `stet run` does. Any other build must not.
if os.path.exists(f"{os.environ['PROGRAM']}.needs"):
    check_nobody_can_join()
else:
    check_printed_code_lets_one_join()
    with open(os.environ["SKIP_FILE"], "w") as reason:
        reason.write("a development build prints mail by itself, so the case of no mail settings needs --thorough")
