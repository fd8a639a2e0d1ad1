# A stand-in for a provider, which stamps whatever it gets: python3 provider.py PORT...
import http.server
import json
import sys
import threading
import urllib.parse
import uuid


class Handler(http.server.BaseHTTPRequestHandler):
    protocol_version = "HTTP/1.1"
    disable_nagle_algorithm = True

    def do_POST(self):
        self.report(self.stamp())

    def do_GET(self):
        query = dict(urllib.parse.parse_qsl(urllib.parse.urlsplit(self.path).query))
        self.report(self.server.stamps.get((query["issuer"], query["folio"])))

    def stamp(self):
        document = json.loads(self.rfile.read(int(self.headers["Content-Length"])))["document"]
        stamps = self.server.stamps.setdefault((document["issuer"], document["folio"]), [])
        # The example's register is the same on every machine, but a second stamp would differ.
        name = f"{document['issuer']}/{document['folio']}/{len(stamps)}"
        stamps.append(str(uuid.uuid5(uuid.NAMESPACE_OID, name)))
        return stamps

    def report(self, stamps):
        body = json.dumps({"status": "stamped", "uuid": stamps[0]} if stamps else {"status": "absent"})
        self.send_response(200)
        self.send_header("Content-Length", str(len(body)))
        self.end_headers()
        self.wfile.write(body.encode())

    def log_message(self, *_):
        pass


class Provider(http.server.ThreadingHTTPServer):
    request_queue_size = 128

    def __init__(self, port, handler=Handler):
        super().__init__(("127.0.0.1", port), handler)
        self.stamps = {}  # every identifier that each document has been given
        threading.Thread(target=self.serve_forever, daemon=True).start()


if __name__ == "__main__":
    for port in sys.argv[1:]:
        Provider(int(port))
    threading.Event().wait(600)
