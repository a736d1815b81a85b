// Simulates how a Pierce crystal oscillator starts up, at corners of supply voltage and
// temperature.
