"""Runs the built program for a script, and plays the base."""
import base64, hashlib, json, os, random, socket, subprocess, time, urllib.error
import urllib.request, zlib
from concurrent.futures import ThreadPoolExecutor

TOKEN = "a-token-for-the-scripts"


class Service:
    def __init__(self, memory="2G"):
        """By default it has the memory that README.md asks for. With None, it has the machine's."""
        self.settings = dict(os.environ, TOKENS=f"base:{TOKEN}", DATA="data")
        if memory:
            self.settings["STET_MEMORY"] = memory

    def __enter__(self):
        self.start()
        return self

    def __exit__(self, *_):
        self.kill()

    def start(self):
        self.process = subprocess.Popen([os.environ["PROGRAM"]], env=self.settings)
        for _ in range(600):
            try:
                return self.call("GET", "/healthz")
            except OSError:
                time.sleep(0.1)
        self.kill()
        raise SystemExit("the server didn't start")

    def kill(self):
        self.process.kill()
        self.process.wait()

    def restart(self):
        self.kill()
        self.start()

    def peak_memory(self):
        """Returns the most that the server has held since it started, in MiB."""
        with open(f"/proc/{self.process.pid}/status") as status:
            return next(int(line.split()[1]) for line in status if line.startswith("VmHWM")) >> 10

    def call(self, method, path, body=None):
        kind = "text/plain" if path.endswith("/lines") else "application/json"
        headers = {"authorization": f"Bearer {TOKEN}", "content-type": kind}
        request = urllib.request.Request(os.environ["URL"] + path, body, headers, method=method)
        with urllib.request.urlopen(request, timeout=600) as reply:
            return reply.read()

    def send(self, name, file, packets):
        return json.loads(self.call("POST", f"/uploads/{name}/packets", batch_body(file, packets)))

    def send_in_batches(self, names, file, mixes):
        """Sends a packet for each mix of blocks, 1,024 at a time, to all of the names at once."""
        for at in range(0, len(mixes), 1024):
            body = batch_body(file.declaration, [file.packet(mix) for mix in mixes[at:at + 1024]])
            at_once(lambda name: self.call("POST", f"/uploads/{name}/packets", body), names)

    def send_lines(self, name, body):
        return json.loads(self.call("POST", f"/uploads/{name}/lines", body))

    def begin_lines(self, name, first_part, size):
        """Returns the connection, which is still open."""
        link = socket.create_connection(("127.0.0.1", int(os.environ["PORT"])), timeout=600)
        head = f"POST /uploads/{name}/lines HTTP/1.1\r\nhost: 127.0.0.1\r\ncontent-length: {size}\r\n"
        head += f"authorization: Bearer {TOKEN}\r\ncontent-type: text/plain\r\n\r\n"
        link.sendall(head.encode() + first_part)
        return link

    def begin_get(self, path):
        """Returns the connection, which the server closes after its response."""
        link = socket.create_connection(("127.0.0.1", int(os.environ["PORT"])), timeout=600)
        head = f"GET {path} HTTP/1.1\r\nhost: 127.0.0.1\r\nconnection: close\r\n"
        link.sendall(f"{head}authorization: Bearer {TOKEN}\r\n\r\n".encode())
        return link

    def wait_for_upload(self, name, is_ready, seconds=300):
        """Returns the upload's summary once it passes that test."""
        upload = None
        for _ in range(10 * seconds):
            try:
                upload = json.loads(self.call("GET", f"/uploads/{name}"))
                if is_ready(upload):
                    return upload
            except urllib.error.HTTPError as refusal:
                assert refusal.code in (404, 503)  # A server that's overloaded sheds reads.
            time.sleep(0.1)
        raise SystemExit(f"{name} stayed as {upload}")


def at_once(work, items):
    """Gives each item a thread, and returns the results. Fails if any of them does."""
    with ThreadPoolExecutor(len(items)) as pool:
        return list(pool.map(work, items))


def status_of(link):
    """Reads the whole response."""
    with link, link.makefile("rb") as response:
        status = int(response.readline().split()[1])
        while response.read(1 << 20):
            pass
        return status


def checked_line(content, sha256=""):
    return b"%s %08x\n" % (content, zlib.crc32(sha256.encode() + content))


def lines_body(file, packets):
    lines = [checked_line("file {length} {block_size} {sha256}".format(**file).encode())]
    for packet in packets:
        content = f"{','.join(map(str, packet['blocks']))} {packet['data']}"
        lines.append(checked_line(content.encode(), file["sha256"]))
    return b"".join(lines)


def batch_body(file, packets):
    return json.dumps({"file": file, "packets": packets}, separators=(",", ":")).encode()


class File:
    def __init__(self, content, block_size):
        self.block_size = block_size
        self.declaration = {
            "length": len(content),
            "block_size": block_size,
            "sha256": hashlib.sha256(content).hexdigest(),
        }
        # As a little-endian number, a short block is the same as one that's padded with zeros.
        starts = range(0, len(content), block_size)
        self.blocks = [int.from_bytes(content[at:at + block_size], "little") for at in starts]

    def each_block(self):
        """Returns a mix for each block alone."""
        return [[number] for number in range(len(self.blocks))]

    def packet(self, numbers):
        mixed = 0
        for number in numbers:
            mixed ^= self.blocks[number]
        data = mixed.to_bytes(self.block_size, "little")
        return {"blocks": list(numbers), "data": base64.b64encode(data).decode()}


def lossy_round_trip(service, length, block_size):
    """Takes a file out and in again, with crashes, over a link that loses a third of the packets."""
    rng = random.Random(1)
    content = rng.randbytes(length)
    file = File(content, block_size)
    service.call("PUT", f"/outgoing/survey?block_size={block_size}", content)

    needed, arrived, has_crashed = len(file.blocks), 0, False
    while needed > 0:
        batch = json.loads(service.call("GET", "/outgoing/survey/packets?count=4096"))
        assert batch["file"] == file.declaration
        assert all(packet == file.packet(packet["blocks"]) for packet in batch["packets"][:20])
        survivors = [packet for packet in batch["packets"] if rng.random() > 1 / 3][:needed]
        upload = service.send("survey", file.declaration, survivors)["upload"]
        arrived += len(survivors)
        needed = upload["packets_needed"]
        if arrived > len(file.blocks) / 4 and not has_crashed:
            service.restart()
            has_crashed = True

    assert upload["status"] == "complete", upload
    assert arrived < len(file.blocks) + 40, arrived
    service.restart()
    assert service.call("GET", "/uploads/survey/content") == content
    assert service.call("GET", f"/uploads/survey/bytes?from=1&to={length}") == content[1:]
    spare = file.packet([0, len(file.blocks) - 1])
    assert service.send("survey", file.declaration, [spare])["outcomes"] == ["redundant"]
    service.call("DELETE", "/uploads/survey")
    service.call("DELETE", "/outgoing/survey")
