# searchwords

Collects a help site's anonymous searches, clicks and quick returns over UDP.

    stet build
    tmp/main --events 127.0.0.1:7700 --reports 7701
