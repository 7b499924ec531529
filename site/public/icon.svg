<svg xmlns="http://www.w3.org/2000/svg" viewBox="0 0 32 32"><rect width="32" height="32" rx="4" fill="#c63d24"/><path d="M4 23C5 3 26 3 28 24C24 9 10 8 8 24Z" fill="#fbf9f3"/></svg>
