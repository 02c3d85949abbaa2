#!/bin/sh
# Runs the tests that need a real SQLite. They start a process, which a plain `stet test` won't do,
# so they're in a folder that it leaves out.
exec stet test tests/.sqlite --thorough --scripts
