# Guaranteed Good Valves
A trading game of untested radio parts, played over TCP with any line-by-line client.

    stet build
    tmp/main --listen 127.0.0.1:7373
