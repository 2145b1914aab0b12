<svg xmlns="http://www.w3.org/2000/svg" viewBox="0 0 16 16"><rect width="16" height="16" rx="3" fill="#1c1a18"/><path d="M2 10h2v3H2zM5.3 8h2v5h-2zM12 9h2v4h-2z" fill="#c9b48a"/><path d="M8.6 3h2v10h-2z" fill="#ff6a4a"/></svg>
