.suggestion { flex: 1; margin-inline-end: 1rem }
