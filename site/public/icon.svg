<svg xmlns="http://www.w3.org/2000/svg" viewBox="0 0 8 8" shape-rendering="crispEdges"><path fill="#e3b654" d="M0 0h8v8H0z"/><path fill="#faf6ec" d="M1 1h6v6H1z"/><path fill="#16131c" d="M2 2h1v1H2zM5 2h1v1H5zM2 4h1v1h2V4h1v2H2z"/></svg>
