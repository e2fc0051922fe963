<svg xmlns="http://www.w3.org/2000/svg" viewBox="0 0 32 32"><circle cx="16" cy="16" r="16" fill="#1d1a17"/><circle cx="16" cy="16" r="7" fill="#d42a1e"/><circle cx="16" cy="16" r="2" fill="#f6efdf"/></svg>
