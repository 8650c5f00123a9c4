expect format_answer(Answer { number: 7, depth: :known(1205) }) == "DEPTH 7 12.05\n"
expect format_answer(Answer { number: 8, depth: :lost(:bubbles) }) == "DEPTH 8 unknown bubbles\n"
expect [0, 5, 100, 409_600].map(length => meters(length)) == ["0.00", "0.05", "1.00", "4096.00"]
