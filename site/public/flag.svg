<svg xmlns="http://www.w3.org/2000/svg" viewBox="0 0 32 32"><path d="M8 5h21l-5 7 5 7H8z" fill="#b23a28"/><path d="M7 4v27" stroke="#73695c" stroke-width="3"/><circle cx="7" cy="3.5" r="3" fill="#e3ac2c"/></svg>
