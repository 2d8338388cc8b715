"""Uploads of zeros, which take as long to solve as any other bytes, and needn't be mixed."""
import base64, hashlib, random, time

from service import lines_body

rng = random.Random(9)


class Zeros:
    def __init__(self, length, block_size):
        sha256 = hashlib.sha256(bytes(length)).hexdigest()
        self.declaration = {"length": length, "block_size": block_size, "sha256": sha256}
        self.block_count = length // block_size
        self.data = base64.b64encode(bytes(block_size)).decode()

    def packet(self, numbers):
        return {"blocks": list(numbers), "data": self.data}

    def mixed(self, count):
        """Each packet names 24 or 25 random blocks, as the service's own do."""
        mixes = [rng.sample(range(self.block_count), rng.choice([24, 25])) for _ in range(count)]
        return [self.packet(mix) for mix in mixes]

    def send(self, service, name, count):
        return service.send(name, self.declaration, self.mixed(count))["upload"]

    def time_one_packet(self, service, name):
        began = time.time()
        self.send(service, name, 1)
        return time.time() - began

    def begin_lines(self, service, name, count):
        """Sends all but the last 100 bytes, and returns the connection."""
        body = lines_body(self.declaration, self.mixed(count))
        return service.begin_lines(name, body[:-100], len(body))
