<svg xmlns="http://www.w3.org/2000/svg" viewBox="0 0 33 32" stroke="#3a2410" stroke-width="0.8">
  <path fill="#e9bd52" d="M0 0h18v18H0zM25 15h8v8h-8zM14 22h10v10H14z"/>
  <path fill="#f6dc8c" d="M18 0h15v15H18zM14 18h4v4h-4zM24 22h1v1h-1z"/>
  <path fill="#c9962e" d="M18 15h7v7h-7zM0 18h14v14H0zM24 23h9v9h-9z"/>
</svg>
