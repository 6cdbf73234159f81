expect [1_234_499_999, 500_000, -400_000, -14_710_500].map(kpa_text) == ["1,234", "1", "0", "-15"]
expect flow_text(14_859) == "148.5 L/min" and flow_text(120_000) == "1,200.0 L/min"
expect [1_212_349, 950, -49, -450].map(height_text) == ["1,212.3", "1.0", "0.0", "-0.5"]
