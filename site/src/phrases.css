.unbroken { white-space: nowrap; }
