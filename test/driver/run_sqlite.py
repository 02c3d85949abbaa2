"""A driver for sqlite.stet. It runs a JSON list of statements on a new database in memory."""
import base64
import json
import sqlite3
import struct
import sys


def parameter(cell):
    [(case, value)] = cell.items()
    if case == "float_bits":
        return struct.unpack("d", struct.pack("Q", value))[0]
    return base64.b64decode(value) if case == "bytes" else value


def cell(value):
    if isinstance(value, float):
        return {"float_bits": struct.unpack("Q", struct.pack("d", value))[0]}
    if isinstance(value, bytes):
        return {"bytes": base64.b64encode(value).decode()}
    if value is None:
        return "null"
    return {"int" if isinstance(value, int) else "text": value}


def run(database, statement):
    try:
        results = database.execute(statement["text"], [parameter(c) for c in statement["values"]])
        return {"results": [[cell(value) for value in result] for result in results]}
    except sqlite3.IntegrityError as error:
        return {"refusal": str(error)}


database = sqlite3.connect(":memory:", isolation_level=None)
database.execute("pragma foreign_keys = on")
print(json.dumps([run(database, statement) for statement in json.load(sys.stdin.buffer)]))
