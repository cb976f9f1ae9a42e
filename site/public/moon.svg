<svg xmlns="http://www.w3.org/2000/svg" viewBox="0 0 32 32"><rect width="32" height="32" rx="7" fill="#1d1f42"/><path d="M17 5a11 11 0 1 0 9 17A10 10 0 0 1 17 5z" fill="#ffd98c"/></svg>
