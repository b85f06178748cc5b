"""A client of the server that's listening on PORT."""
import http.client
import os
import re
import time

FORM = {"content-type": "application/x-www-form-urlencoded"}


def begin_call(method, path, body=None, headers={}):
    """Returns a reply whose body hasn't been read."""
    connection = http.client.HTTPConnection("127.0.0.1", int(os.environ["PORT"]), timeout=120)
    connection.request(method, path, body, headers)
    return connection.getresponse()


def call(method, path, body=None, headers={}):
    reply = begin_call(method, path, body, headers)
    return reply, reply.read().decode()


class Reviewer:
    def __init__(self, name, route="/join"):
        reply, _ = call("POST", route, f"name={name}&password=a+long+password", FORM)
        self.cookie = {"cookie": reply.getheader("set-cookie").split(";")[0]}

    def get(self, path):
        reply, page = call("GET", path, headers=self.cookie)
        assert reply.status == 200, (path, reply.status)
        return page

    def send_upload(self, statuses, session, name="day.csv", **fields):
        parts = [(f'session"; filename="{name}', session), *fields.items()]
        body = "".join(
            f'--edge\r\ncontent-disposition: form-data; name="{field}"\r\n\r\n{value}\r\n'
            for field, value in parts
        )
        headers = {**self.cookie, "content-type": "multipart/form-data; boundary=edge"}
        reply, page = call("POST", "/reviews", body + "--edge--\r\n", headers)
        assert reply.status in statuses, (reply.status, page[-300:])
        return reply, page

    def upload(self, session, **form):
        """Returns the path of the review."""
        return self.send_upload([303], session, **form)[0].getheader("location")

    def refusal(self, status, session, **form):
        """Returns the page that refuses an upload."""
        return self.send_upload([status], session, **form)[1]

    def send_rerun(self, statuses, review, fields, query="", headers=FORM):
        reply, page = call("POST", f"{review}/rerun{query}", fields, {**self.cookie, **headers})
        assert reply.status in statuses, (fields, reply.status, page[-300:])
        return reply, page

    def rerun(self, review, fields):
        """Returns the paths of the new review and of the comparison."""
        comparison = self.send_rerun([303], review, fields)[0].getheader("location")
        return "/reviews/" + comparison.split("/")[-1], comparison

    def reviews(self):
        """Returns the path of each review."""
        return re.findall(r"/reviews/\w+", self.get("/reviews"))

    def is_finished(self, review):
        return ">waiting<" not in self.get(review)

    def wait_for(self, review):
        deadline = time.monotonic() + 120
        while not self.is_finished(review):
            assert time.monotonic() < deadline, "the review didn't finish"
            time.sleep(0.1)
        return self.get(review)

    def delete(self, review):
        assert call("POST", review + "/delete", "", self.cookie)[0].status == 303
