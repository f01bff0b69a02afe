.spill { transition: stop-color 0.4s, stop-opacity 0.4s }
