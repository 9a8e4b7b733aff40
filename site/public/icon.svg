<svg xmlns="http://www.w3.org/2000/svg" viewBox="0 0 32 32"><rect width="32" height="32" rx="7" fill="#0d7561"/><path d="M6 8h7v8h6v8h7" fill="none" stroke="#fff" stroke-width="3" stroke-linejoin="round"/></svg>
