import ./sample_log

test "a signal leaves time for the log's slowest write" { expect grace >= sample_log.write_limit }
