#!/usr/bin/env python3
"""Answers the port Database of database.tests from a SQLite in memory, a line of JSON at a time."""
import base64
import json
import sqlite3
import struct
import sys

REFUSALS = {
    "UNIQUE": "unique",
    "FOREIGN KEY": "foreign_key",
    "CHECK": "check",
    "NOT NULL": "not_null",
    "cannot store": "wrong_type",
}


def parameter(cell):
    [(case, [value])] = cell.items()
    if case == "float_bits":
        return struct.unpack("d", struct.pack("Q", int(value)))[0]
    if case == "int":
        return int(value)
    return base64.b64decode(value) if case == "bytes" else value


def whole(number):
    return number if abs(number) <= 2**53 else str(number)


def cell(value):
    if isinstance(value, float):
        return {"float_bits": [whole(struct.unpack("Q", struct.pack("d", value))[0])]}
    if isinstance(value, bytes):
        return {"bytes": [base64.b64encode(value).decode()]}
    if isinstance(value, int):
        return {"int": [whole(value)]}
    return "null" if value is None else {"text": [value]}


def run(database, text, cells):
    try:
        results = database.execute(text, [parameter(each) for each in cells])
        return {"results": [[[cell(value) for value in result] for result in results]]}
    except sqlite3.Error as error:
        for start, refusal in REFUSALS.items():
            if str(error).startswith(start):
                return {"refused": [refusal]}
        return {"failed": [str(error)]}


def connect():
    database = sqlite3.connect(":memory:", isolation_level=None)
    database.execute("pragma foreign_keys = on")
    return database


for line in sys.stdin.buffer:
    call = json.loads(line)
    if "reset" in call:
        database, answer = connect(), None
    elif call["op"] == "Database.clear":
        database, answer = connect(), "cleared"
    elif call["op"] == "Database.dialect":
        answer = "sqlite"
    else:
        answer = {"ran": [run(database, *call["args"])]}
    print(json.dumps({"ok": answer}), flush=True)
